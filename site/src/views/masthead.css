header {
  display: flex;
  flex-wrap: wrap;
  align-items: center;
  justify-content: space-between;
  gap: 0.4rem 1rem;
  max-width: 82rem;
  min-height: 4.25rem;
  margin-inline: auto;
  padding: 0.6rem 1.5rem;
}

h1 { font-size: 1.5rem; font-weight: 400 }
h1 em { color: #8fb8ff }

ol { display: flex; gap: 0.3rem; margin: 0; padding: 0; list-style: none; font-size: 0.9rem }

li {
  min-width: 1.8rem;
  margin: 0;
  border: 1px solid #494b66;
  border-radius: 1rem;
  color: #a9abc4;
  line-height: 1.7rem;
  text-align: center;
}

li.past { border-color: #2f4fa8; background: #2f4fa8; color: white }
li[aria-current="true"] { padding-inline: 0.8rem; border-color: var(--gold); color: var(--gold) }

.tools { display: flex; gap: 0.4rem }
.tools button { border: 1px solid #494b66; background: none; color: var(--paper); font-weight: 400 }
.tools button:hover { border-color: var(--gold) }
.tools button:focus-visible { outline-color: var(--gold) }

.draft { width: min(54rem, 100vw - 1rem); max-width: none }
.draft-title { display: flex; align-items: center; justify-content: space-between; gap: 1rem; margin-bottom: 1rem }
h2 { font-size: 1.6rem; font-weight: 400 }

@media (max-width: 56rem) {
  h1 { flex: 1; font-size: 1.1rem }
  .tools button { width: 2.6rem; padding: 0 }
  .tools span { display: none }
  .tools :global(svg) { margin: 0 }
  header { padding-inline: 0.75rem }
  li:not([aria-current="true"]) { display: none }
}

@media print {
  header, .draft-title button { display: none }

  /* Room after the last line could spill onto a sheet of its own. */
  .draft, .draft > :global(section:last-child) { padding-bottom: 0 }
}
