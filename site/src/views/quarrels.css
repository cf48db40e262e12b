.quarrels {
  display: grid;
  grid-template-columns: 13rem 1fr;
  gap: 1.2rem 2.5rem;
  padding-block: 2rem;
  border-top: 1px solid var(--rule);
}

.heading { display: grid; align-self: start; gap: 0.3rem; text-align: center; text-wrap: balance }
h3 { font-size: 1.9rem; font-weight: 400; line-height: 1.15 }

ol { display: grid; gap: 1.4rem; margin: 0; padding: 0; list-style: none }
li { font-size: 1rem; break-inside: avoid }
h4 { color: var(--blue); font-size: 1.4rem; font-style: italic; font-weight: 400; line-height: 1.3 }
.ending { color: var(--red) }

@media screen and (max-width: 44rem) {
  .quarrels { grid-template-columns: 1fr }
}
