.chapter {
  display: grid;
  grid-template-columns: 13rem 1fr;
  align-items: center;
  gap: 1.2rem 2.5rem;
  padding-block: 2rem;
  border-top: 1px solid var(--rule);
  break-inside: avoid;
}

.heading { display: grid; align-self: start; justify-items: center; gap: 0.3rem; text-align: center }
.heading p { text-wrap: balance }
h3 { font-size: 1.9rem; font-weight: 400 }

.close-up {
  width: 11rem;
  margin-bottom: 0.7rem;
  border-radius: 50%;
  box-shadow: 0 0 0 1px var(--faded-ink), 0 0 0 5px var(--paper), 0 0 0 7px var(--faded-ink);
}

.stamp {
  margin-top: 0.4rem;
  padding: 0 0.6rem;
  border: 2px solid;
  border-radius: 4px;
  color: var(--red);
  font-size: 0.85rem;
  font-weight: 700;
  letter-spacing: 0.16em;
  rotate: -5deg;
  text-transform: uppercase;
}

ol { display: grid; gap: 1rem; margin: 0; padding: 0; list-style: none }
li { display: grid; grid-template-columns: 8.5rem 1fr; align-items: center; gap: 0 1.2rem }
.specimen { width: 100% }
h4 { color: var(--blue); font-size: 1.65rem; font-style: italic; font-weight: 400; line-height: 1.2 }
h4 small { color: var(--ink); font-size: 1.1rem }
.occasion, .learners { font-size: 1rem }

@media screen and (max-width: 44rem) {
  .chapter { grid-template-columns: 1fr }
  li { grid-template-columns: 6rem 1fr; column-gap: 0.8rem }
}
