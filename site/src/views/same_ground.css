.same-ground {
  padding: 0.6rem clamp(0.75rem, 2vw, 1rem);
  border: 2px dashed var(--cone-orange);
  border-radius: 10px;
  background: var(--card);
}
h2 { margin: 0; font: 700 0.95rem var(--font-sans); letter-spacing: 0 }
ul { max-height: 11rem; margin: 0; padding: 0; overflow-y: auto }
li { display: flex; flex-wrap: wrap; align-items: center; gap: 0.35rem 0.5rem; margin: 0; padding: 0.25rem 0.2rem 0.2rem 0 }
p { flex: 1 1 14rem; margin: 0; font-size: 0.95rem }
.urgent { padding: 0.1rem 0.35rem; border-radius: 4px; color: #1b1b1b; background: var(--cone-orange) }
