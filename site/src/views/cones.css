.cones {
  display: flex;
  align-items: center;
  gap: 0.75rem;
  min-height: 3.25rem;
  padding: 0.4rem clamp(0.75rem, 2vw, 1rem);
  border: 1px solid var(--border);
  border-radius: 10px;
  outline: none;
  background: var(--card);
}
.counts { border-color: var(--primary) }
p { flex: 1; margin: 0; font-size: 0.95rem }
.cones > button { flex: none }
