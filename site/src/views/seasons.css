.shift {
  display: flex;
  align-items: center;
  gap: 0.75rem;
  padding-left: 0.75rem;
  border-left: 4px solid var(--tint);
}
.ends { border-left-style: dotted }
.shift p {
  display: flex;
  flex: 1;
  flex-wrap: wrap;
  align-items: baseline;
  column-gap: 0.6rem;
  margin: 0;
}
.preview { margin: 0; padding-inline-start: 2rem; font-size: 0.875rem }
