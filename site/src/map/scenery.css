.scenery {
  --gravel: light-dark(#d3cab4, #625d50);
  --water: light-dark(#93c3d6, #37667a);
  --ink: light-dark(#33401f, #d5dfc2);
  position: absolute;
  inset: 0;
  isolation: isolate;
  overflow: hidden;
  border-radius: var(--radius);
  font: 700 0.85rem / 1.2 var(--font-heading);
  letter-spacing: 0.03em;
  color: var(--ink);
  background: var(--paper);
}

.holding { display: flex; overflow: hidden; container-type: inline-size }
.holding span {
  z-index: 1;
  overflow: hidden;
  padding: 0.1rem 0.5rem;
  white-space: nowrap;
  text-overflow: ellipsis;
}
.holding.left { align-items: start }
.holding.right { align-items: end }
@container (width < 4rem) {
  .holding span { display: none }
}

.deed {
  box-shadow: inset 1px 0 color-mix(in srgb, var(--ink) 40%, transparent);
  background:
    repeating-linear-gradient(100deg, transparent 0 11px, #0000000b 0 14px),
    color-mix(in srgb, var(--tint) 13%, light-dark(#d5e3ab, #27331d));
}
.deed span { padding-block: 0.4rem; text-transform: uppercase }

.right_of_way {
  font-size: 0.75rem;
  background: color-mix(in srgb, var(--tint) 12%, light-dark(#f0f4dc, #2c3227));
}
.right_of_way.left { border-top: 2px dashed var(--tint) }
.right_of_way.right { border-bottom: 2px dashed var(--tint) }
.right_of_way.runs-off { border: 0 }

.ditches { border-block: 5px solid var(--water) }
.shoulders { background: var(--gravel) }
.lanes {
  border-block: 2px solid #e9e7e0;
  background: repeating-linear-gradient(90deg, var(--road-yellow) 0 22px, transparent 0 48px) center / 100% 3px no-repeat, #484b50;
}

.driveway {
  display: flex;
  justify-content: center;
  min-width: 3px;
  padding-block: 1.8rem;
  background: var(--gravel);
}
.driveway.right { align-items: end }
.driveway :global(svg) {
  flex: none;
  width: 1.75rem;
  height: 1.75rem;
  fill: var(--card);
  stroke-width: 1.5;
}

.wires {
  background:
    radial-gradient(circle, var(--ink) 4px, transparent 5px) 0 50% / 150px 12px repeat-x,
    linear-gradient(var(--ink) 1px, transparent 0 4px, var(--ink) 0) center / 100% 5px no-repeat;
}

.landmark span {
  position: absolute;
  z-index: 2;
  top: 2.1rem;
  right: calc(100% + 0.35rem);
  padding: 0.15rem 0.45rem;
  border-radius: 3px;
  white-space: nowrap;
  color: #fff;
  background: var(--sign-green);
}
.boundary { z-index: 1; border-left: 2px dotted var(--ink) }
.creek { min-width: 4px; background: var(--water) }
.highway { min-width: 4px; background: #484b50 }
.highway span { right: auto; left: calc(100% + 0.35rem) }
.tracks {
  z-index: 1;
  min-width: 6px;
  background:
    linear-gradient(90deg, transparent 22%, #b9bdc4 0 30%, transparent 0 70%, #b9bdc4 0 78%, transparent 0),
    repeating-linear-gradient(#6b4a35 0 5px, transparent 0 12px);
}
