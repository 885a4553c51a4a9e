.job-list { display: grid; grid-template-columns: minmax(0, 1fr); gap: 1rem }
.panel { margin: 0; outline: none }
.mileposts { display: inline-block; overflow-wrap: anywhere }
.job-list :global(td.wrap) { min-width: 0 }
.buttons { display: inline-flex; gap: 0.35rem }
.urgent {
  display: inline-block;
  padding: 0.1rem 0.35rem;
  border-radius: 4px;
  font-weight: 600;
  color: #1b1b1b;
  background: var(--cone-orange);
}
.wires { font-weight: 600; color: #1b1b1b; background: var(--road-yellow) }

/* The groups' columns line up with each other, where there's room. */
@media (width >= 75rem) {
  .job-list :global(th:nth-child(-n + 4)) { width: 21% }
  .job-list :global(th:nth-child(3)) { width: 9% }
}
