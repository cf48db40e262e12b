article {
  width: min(58rem, 100% - 1.2rem);
  margin-inline: auto;
  padding: 3rem clamp(1.6rem, 5vw, 4rem);
  outline: 4px double var(--rule);
  outline-offset: -0.9rem;
}

.title-page, footer { display: grid; justify-items: center; gap: 0.8rem; text-align: center }
.eyebrow { scroll-margin-top: 10rem }

h2 { font-size: clamp(1.5rem, 4vw, 2.2rem); font-weight: 400; line-height: 1.1 }
h2 em { display: block; color: var(--blue); font-size: 2em }
h3 { color: var(--red); font-size: 2rem; font-weight: 400 }
.creed { max-width: 34rem; font-size: 1.2rem }

.authors { display: grid; grid-template-columns: repeat(7, minmax(0, 4rem)); gap: 0.5rem; margin-block: 0.6rem }

dl { display: flex; flex-wrap: wrap; justify-content: center; gap: 1rem 0; margin: 1rem 0 2rem }
dl div { display: flex; flex-direction: column-reverse; width: 9.4rem }
dt { color: var(--faded-ink); font-size: 1rem }
dd { margin: 0; color: var(--blue); font-size: 2.2rem; line-height: 1.1 }

footer { padding-top: 2rem; border-top: 1px solid var(--rule) }
.actions { display: flex; flex-wrap: wrap; justify-content: center; gap: 0.6rem }

@media print {
  article { width: auto; padding: 0; outline: none }
  .actions { display: none }
}
