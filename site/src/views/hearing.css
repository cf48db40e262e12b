.parties { display: grid; grid-template-columns: 3.5rem 3.5rem 1fr; align-items: center; gap: 0.4rem }
.parties div { margin-left: 0.4rem }
h2 { font-size: 1.7rem; font-weight: 400 }
.own { display: flex; flex: 1; flex-direction: column; gap: 0.4rem }
.reaction { font-size: 1.05rem; line-height: 1.3 }
.reaction strong { color: #1d6b45 }

@media (max-width: 30rem) {
  .parties div { grid-column: 1 / -1; margin-left: 0 }
}
