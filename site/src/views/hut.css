.hint { color: var(--red); font-style: italic }
.signs { display: flex; flex-wrap: wrap; gap: 0.4rem }
.signs button { flex: 1; white-space: nowrap; --chosen: var(--red) }

svg {
  width: 1.2rem;
  height: 1.2rem;
  fill: none;
  stroke: currentColor;
  stroke-linecap: round;
  stroke-linejoin: round;
  stroke-width: 2.6;
}
