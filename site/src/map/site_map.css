figure { margin: 0 }
figcaption { margin: 0 }
.map {
  position: relative;
  height: 21rem;
  cursor: crosshair;
  user-select: none;
  touch-action: pan-y pinch-zoom;
}
.map.closed { cursor: default }
.readout {
  position: absolute;
  top: 0.4rem;
  right: 0.4rem;
  padding: 0.2rem 0.5rem;
  border-radius: 4px;
  font-size: 0.8rem;
  color: #fff;
  background: var(--asphalt);
}

.portion {
  min-width: 3px;
  min-height: 3px;
  opacity: 0.88;
  outline: 1.5px solid #fff;
  background: var(--tint);
}
.portion.tint-disputed {
  background: repeating-linear-gradient(135deg, var(--tint) 0 7px, #fff 0 12px);
}

.stems { position: absolute; inset: 0; width: 100%; height: 100%; stroke: #fff; stroke-width: 2 }
.pinned { position: absolute; z-index: 1; display: flex; translate: -50% -50% }
.pinned :global(.pin) { border: 2px solid #fff; box-shadow: 0 1px 4px #0008 }

.ruler { position: relative; height: 2rem }
.ruler span {
  position: absolute;
  top: 0.4rem;
  padding: 0 0.3rem;
  border-radius: 3px;
  translate: -50%;
  font: 700 0.8rem / 1.5 var(--font-heading);
  color: #fff;
  background: var(--sign-green);
}
.ruler span::before {
  content: "";
  position: absolute;
  bottom: 100%;
  left: calc(50% - 1px);
  height: 0.7rem;
  border-left: 2px solid var(--sign-green);
}
