.turn { display: flex; align-items: center; gap: 0.75rem; padding-left: 0.75rem; border-left: 4px solid var(--tint) }
.ends { border-left-style: dotted }
.turn p { display: grid; flex: 1; margin: 0 }
