.pair { display: grid; grid-template-columns: 1fr 1fr; gap: 0.25rem 0.5rem; align-items: end }
.pair input { width: 100%; min-width: 0 }
.date { grid-template-columns: 1fr auto }
.two-across { grid-auto-flow: row; grid-template-columns: 1fr 1fr }
.two-across label { justify-content: start }
.sides span::first-letter { text-transform: uppercase }
.correction {
  grid-column: 1 / -1;
  margin: 0;
  font-size: 0.875rem;
  font-weight: 600;
  color: var(--primary-text);
}
.pair:has([aria-invalid=true]) .correction { color: light-dark(#b3261e, #ff9c92) }
