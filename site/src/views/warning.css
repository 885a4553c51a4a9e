.safety {
  display: grid;
  grid-template-columns: auto 1fr;
  gap: 1rem;
  padding: 0.75rem 1rem;
  border-radius: 10px;
  color: #1b1b1b;
  background: #ffdf6e;
}
.urgent { background: var(--cone-orange) }
.calm { color: var(--foreground); background: light-dark(#d9ebdc, #17301f) }

.sign {
  display: grid;
  place-items: center;
  width: 2.4rem;
  height: 2.4rem;
  margin: 0.4rem;
  border: 2px solid;
  border-radius: 5px;
  rotate: 45deg;
}
.sign :global(svg) { width: 1.4rem; height: 1.4rem; rotate: -45deg }

h2 {
  margin: 0;
  font-size: 1.35rem;
  font-weight: 700;
  letter-spacing: 0.02em;
  text-transform: uppercase;
  color: inherit;
}
p { margin: 0.1rem 0 0; font-size: 0.95rem }
ol { margin: 0.4rem 0 0; padding-inline-start: 1.2rem; font-size: 0.95rem; font-weight: 600 }

.strip { display: none }
@media screen and (width < 60rem) {
  .strip {
    display: block;
    position: sticky;
    top: 0;
    z-index: 2;
    margin: -1rem calc(-1 * var(--gutter)) 0.75rem;
    border-bottom: 1px solid var(--border);
    overflow: hidden;
    font-size: 0.875rem;
    line-height: var(--strip-height);
    text-align: center;
    text-overflow: ellipsis;
    white-space: nowrap;
    background: var(--card);
  }
  .strip.urgent {
    font: 700 1.25rem / var(--strip-height) var(--font-heading);
    text-transform: uppercase;
    color: #1b1b1b;
    background: var(--cone-orange);
  }
}
