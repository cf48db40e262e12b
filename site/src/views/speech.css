.speech {
  display: grid;
  grid-template-columns: 3rem 1fr;
  align-items: center;
  gap: 0.8rem;
}

.lead { grid-template-columns: 4.75rem 1fr }
canvas { width: 100%; aspect-ratio: 1; border-radius: 50%; box-shadow: 0 0 0 2px var(--rule) }
h2 { font-size: 1.7rem; font-weight: 400 }
.remark { font-size: 1.05rem; line-height: 1.3 }
.remark strong { color: #1d6b45 }
.plea { font-size: 1.2rem; line-height: 1.32 }

@media (prefers-reduced-motion: no-preference) {
  .speech { animation: appear 0.5s }
}

@keyframes appear {
  from { opacity: 0.2 }
}
