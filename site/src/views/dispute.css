.objection { padding: 0.8rem 1rem; border: 1px solid #dba48f; border-radius: 10px; background: #f9e5d6 }
.objection .eyebrow { color: var(--red) }

.answers { display: grid; gap: 0.4rem; margin-top: auto }
.answers button { display: grid; justify-content: start; gap: 0; padding: 0.4rem 1rem; font-size: 1.15rem; text-align: start }
.answers .eyebrow { font-size: 0.7rem }
