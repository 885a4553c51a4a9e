/* The bar keeps its height whatever it says, so that no field moves while it's in use. */
.job-bar {
  display: flex;
  align-items: center;
  gap: 0.5rem;
  height: 3rem;
  margin-bottom: 0.65rem;
  padding: 0 clamp(0.5rem, 2vw, 1rem);
  border: 1px solid var(--border);
  border-radius: 10px;
  outline: none;
  background: var(--card);
}
h2 { margin: 0; font-size: 1.35rem; font-weight: 700; white-space: nowrap }
p { margin: 0 }
.group {
  padding: 0.15rem 0.5rem;
  border-radius: 1rem;
  font-size: 0.8rem;
  font-weight: 600;
  white-space: nowrap;
  background: var(--muted);
}
.end { display: flex; gap: 0.35rem; margin-inline-start: auto }
.to_secure { color: #1b1b1b; background: var(--cone-orange) }
.to_tell { color: #1b1b1b; background: #ffdf6e }

.unsaved {
  position: sticky;
  bottom: 0.5rem;
  z-index: 3;
  display: flex;
  align-items: center;
  gap: 0.75rem;
  margin-top: 1rem;
  padding: 0.6rem 0.75rem;
  border-radius: 10px;
  font-size: 0.9rem;
  font-weight: 600;
  color: #fff;
  background: #b3261e;
}
.unsaved button { flex: none; color: #1b1b1b; background: #fff }

@media print {
  .job-bar:not(:has(h2)) { display: none }
}
