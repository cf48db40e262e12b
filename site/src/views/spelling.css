.spelling { grid-column: 2; margin-bottom: 0.6rem }
.small { font-size: 0.9rem }

form { display: grid; grid-template-columns: minmax(0, 26rem); gap: 0.4rem; scroll-margin-block: 1rem }
textarea { width: 100%; min-height: 0; background-color: #fffaec; color: var(--blue); font-size: 1.05rem; resize: none }
[role="alert"] { color: var(--red); font-size: 1rem }
.row { --gap: 0.4rem }

@media screen and (max-width: 44rem) {
  .spelling { grid-column: 1 / -1; margin-top: 0.4rem; text-align: end }
  form { grid-template-columns: minmax(0, 1fr); text-align: start }
}

@media print {
  .spelling { display: none }
}
