.answers { display: grid; gap: 0.4rem; margin-top: auto }
.answers button { display: grid; justify-content: start; gap: 0; padding: 0.4rem 1rem; font-size: 1.15rem; text-align: start }
.answers .eyebrow { font-size: 0.7rem }
