h2 { color: var(--blue); font-size: 2rem; font-style: italic; font-weight: 400; line-height: 1.12 }
.telling { padding-block: 0.5rem; font-size: 1.2rem }
