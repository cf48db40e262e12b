form { display: flex; flex: 1; flex-direction: column; gap: 0.7rem }
form > .primary { width: 100%; margin-top: auto }

.suggestions { display: grid; grid-template-columns: auto 1fr; align-items: baseline; gap: 0.3rem 0.7rem }
.suggestions div { display: flex; flex-wrap: wrap; gap: 0.3rem }
.suggestions button { flex: 1 1 40% }

.sentence { display: grid; grid-template-columns: auto 1fr auto auto; align-items: baseline; gap: 0.4rem }
input, select { width: 100%; min-width: 0; background-color: #fffaec; color: var(--blue); font-size: 1.05rem }

@media (max-width: 30rem), (56rem < width < 68rem) {
  .suggestions { grid-template-columns: 1fr; row-gap: 0.1rem }
  .suggestions div { margin-bottom: 0.4rem }
  .sentence { grid-template-columns: auto 1fr }
}
