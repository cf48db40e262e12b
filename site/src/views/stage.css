.stage {
  display: grid;
  grid-template-columns: min(100dvh - 6rem, 53vw, 46rem) minmax(0, 35rem);
  justify-content: center;
  gap: 1.5rem;
  padding-inline: 1.5rem;
}

.picture { position: sticky; top: 1rem; align-self: start }

.picture :global(canvas) {
  display: block;
  width: 100%;
  aspect-ratio: 1;
  border-radius: 12px;
  box-shadow: 0 12px 40px rgb(0 0 0 / 0.45);
  user-select: none;
}

.script, .opening, .rest { display: flex; flex-direction: column; gap: 0.85rem }
.script { padding: 1.4rem 1.6rem }
.opening { scroll-margin-top: 8rem }
.rest { flex: 1 }
.onward { margin-top: auto }

@media (max-width: 56rem) {
  .stage { grid-template-columns: minmax(0, 35rem); gap: 0.6rem; padding-inline: 0.6rem }
  .script { display: contents }
  /* A swipe on the mushroom draws a line, so it must never fill the screen. */
  .picture { position: static; justify-self: center; width: min(100%, 100svh - 3rem) }
  .opening { order: -1 }
  .opening, .rest { padding: 1rem; border-radius: 12px; background: var(--paper) }
}
