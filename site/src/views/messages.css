.messages { outline: none }
.letters {
  display: grid;
  grid-template-columns: repeat(auto-fill, minmax(min(26rem, 100%), 1fr));
  gap: 0.75rem;
}
.message {
  display: flex;
  flex-direction: column;
  padding: 0.75rem;
  border: 1px solid var(--border);
  border-top: 4px solid var(--tint);
  border-radius: var(--radius);
  background: color-mix(in srgb, var(--tint) 4%, var(--card));
  break-inside: avoid;
}
header { display: flex; align-items: start; justify-content: space-between; gap: 0.5rem }
h3 { margin: 0; font-size: 1.05rem }
.about { display: flex; flex-wrap: wrap; align-items: center; gap: 0.3rem; margin: 0.3rem 0 0 }
.letter { margin: 0.75rem 0 0; font-size: 0.875rem; line-height: 1.35; white-space: pre-wrap }

footer {
  display: flex;
  flex-wrap: wrap;
  align-items: center;
  justify-content: end;
  gap: 0.25rem 0.6rem;
  min-height: 3rem;
  margin-top: auto;
  padding-top: 0.6rem;
  outline: none;
  font-size: 0.875rem;
}
footer .link { margin-inline-end: auto }
.told { color: var(--primary-text) }
.changed { color: light-dark(#b3261e, #ff9c92) }
