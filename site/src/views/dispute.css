.objection { padding: 0.8rem 1rem; border: 1px solid #dba48f; border-radius: 10px; background: #f9e5d6 }
.objection .eyebrow { color: var(--red) }
