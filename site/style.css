@import "stet/look";

@palette { color: #22409a; gray: warm }

:root {
  --font-sans: "Iowan Old Style", "Palatino Linotype", Palatino, Georgia, "Liberation Serif", serif;
  --font-heading: var(--font-sans);
  --font-size: 1.125rem;
  --radius: 6px;

  --night: #12141f;
  --paper: #f6eed9;
  --paper-shade: #eadfc2;
  --rule: #cdbb92;
  --ink: #2b2118;
  --faded-ink: #675640;
  --blue: #1c3a94;
  --red: #a8321a;
  --gold: #e9c46f;
}

html, body { background: var(--night) }
h1, h2, h3, h4, p, figure, li { margin: 0 }
[tabindex="-1"]:focus { outline: none }

.page {
  min-height: 100dvh;
  padding-bottom: 1.5rem;
  background: radial-gradient(ellipse at 30% 40%, #2a2a42, var(--night) 75%);
  color: var(--paper);
  line-height: 1.38;
}

.paper {
  background: var(--paper);
  box-shadow: inset 0 0 70px rgb(160 120 50 / 0.2), 0 12px 40px rgb(0 0 0 / 0.45);
  border-radius: 12px;
  color: var(--ink);
  overflow-wrap: anywhere;
}

dialog.confirm { background: var(--paper) }

.eyebrow {
  color: var(--faded-ink);
  font-size: 0.8rem;
  font-weight: 700;
  letter-spacing: 0.12em;
  text-transform: uppercase;
}

.aside { color: var(--faded-ink); font-style: italic }

.declaration {
  padding-top: 0.85rem;
  border-top: 1px solid var(--rule);
  color: var(--blue);
  font-size: 1.35rem;
  font-style: italic;
}

button { font-size: 1rem }
button.primary { min-height: 2.75rem; padding-inline: 1.4rem; font-size: 1.1rem }

button.choice {
  height: auto;
  min-height: 2rem;
  padding: 0.2rem 0.7rem;
  border: 1px solid var(--rule);
  background: #fffaec;
  color: var(--blue);
  font-weight: 400;
  white-space: normal;
}

@media (pointer: coarse) {
  button.choice { min-height: 2.6rem }
}

button.choice:hover { border-color: var(--blue) }
button.choice[aria-pressed="true"] { background: var(--chosen, var(--blue)); color: white }

@media print {
  html, body, .page, .paper { background: none; box-shadow: none }

  /* An open dialog is printed over the page, whose length would otherwise come out as blank sheets. */
  .page:has(dialog[open]) main { display: none }
}
