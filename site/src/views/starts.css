.starts {
  display: flex;
  align-items: center;
  gap: 0.5rem;
  margin: -0.25rem -0.25rem 0.65rem;
  padding: 0.25rem;
  overflow-x: auto;
}
.starts > * { flex: none }
.example { border: 1px solid var(--border); border-radius: 1rem; background: var(--card) }
.example:hover { border-color: var(--primary) }
