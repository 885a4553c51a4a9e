.verdicts { margin: 0; padding: 0; list-style: none }
li {
  display: grid;
  grid-template-columns: auto 1fr auto;
  gap: 0.15rem 0.75rem;
  margin: 0;
  padding: 0.6rem 0;
  border-top: 1px solid var(--border);
}
h3 { margin: 0; font-size: 1.125rem }
p { margin: 0; font-size: 0.875rem; color: var(--muted-foreground) }
.place { display: grid; align-content: start; text-align: end; font-variant-numeric: tabular-nums }
.place b { color: var(--foreground) }

@media (width < 40rem) {
  li { grid-template-columns: auto 1fr }
  .place { grid-column: 2; text-align: start }
}
