ul { margin: 0; padding: 0; list-style: none }
li {
  display: grid;
  grid-template-columns: repeat(auto-fit, minmax(min(17rem, 100%), 1fr));
  gap: 0.25rem 1.5rem;
  margin: 0;
  padding: 0.6rem 0;
  border-top: 1px solid var(--border);
  break-inside: avoid;
}
h3 { margin: 0; font-size: 1rem }
p { margin: 0 }

.track {
  position: relative;
  height: 0.75rem;
  margin-block: 0.3rem;
  border-radius: 3px;
  background: var(--muted);
}
.extent { min-width: 3px; height: 100%; border-radius: 3px; background: var(--tint) }
.outcome {
  display: flex;
  flex-wrap: wrap;
  align-items: center;
  gap: 0.3rem;
  font-size: 0.875rem;
  font-weight: 600;
}

.set-aside h3, .set-aside .outcome { color: var(--muted-foreground) }
.set-aside .extent { border: 1.5px dashed var(--muted-foreground); background: none }
