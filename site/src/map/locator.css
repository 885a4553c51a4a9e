.locator { display: flex; align-items: center; gap: 0.6rem; margin-bottom: 0.4rem }
.line { position: relative; flex: 1; height: 2rem }
.line div { min-width: 4px; height: 4px; background: var(--tint) }
.line .permit { top: 5px }
.line .right_of_way { top: 11px; height: 10px }
.line .agreement { top: 23px }

/* The slider overhangs by half its thumb, so that the thumb's middle is over the milepost. */
input {
  position: absolute;
  left: -8px;
  width: calc(100% + 16px);
  max-width: none;
  height: 100%;
  margin: 0;
  appearance: none;
  background: none;
  cursor: ew-resize;
}
input::-webkit-slider-runnable-track { height: 100%; background: none }
input::-moz-range-track { background: none }
input::-webkit-slider-thumb {
  box-sizing: border-box;
  width: 16px;
  height: 2rem;
  margin: 0;
  appearance: none;
  border: 2px solid var(--asphalt);
  border-radius: 5px;
  background: var(--primary);
}
input::-moz-range-thumb {
  box-sizing: border-box;
  width: 16px;
  height: 2rem;
  border: 2px solid var(--asphalt);
  border-radius: 5px;
  background: var(--primary);
}
