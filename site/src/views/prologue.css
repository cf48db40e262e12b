h2 { color: var(--blue); font-size: clamp(2rem, 3.8vw, 3.1rem); font-style: italic; font-weight: 400; line-height: 1.05 }
p:not(.eyebrow, .lost-save), ol { font-size: 1.25rem }
.lost-save { color: var(--red); font-style: italic }
ol { margin: 0.4rem 0; padding: 0.9rem 0 0.9rem 1.8rem; border-block: 1px solid var(--rule) }
li::marker, strong { color: var(--red) }
