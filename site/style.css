@import "stet/look";

@palette { color: #0b6b45; gray: warm }

:root {
  --font-size: 16px;
  --font-heading: "Avenir Next Condensed", "Bahnschrift", "Roboto Condensed", "Arial Narrow",
    "Liberation Sans Narrow", sans-serif-condensed, sans-serif;
  --font-sans: -apple-system, "Segoe UI", Roboto, "Liberation Sans", Arial, sans-serif;
  --radius: 6px;
  --gutter: clamp(0.5rem, 2vw, 1.5rem);
  --strip-height: 2.25rem;
  --paper: light-dark(#efece3, #151613);
  --sign-green: #0b6b45;
  --cone-orange: #ff9440;
  --asphalt: #2b2d30;
  --road-yellow: #f7c531;
}

html, body { background: var(--paper) }
main { max-width: 84rem; margin-inline: auto; padding: 1rem var(--gutter) 3rem }

/* The masthead is a stretch of road with a guide sign on it. */
.masthead {
  --foreground: #fff;
  display: flex;
  flex-wrap: wrap;
  align-items: center;
  gap: 0.5rem 1rem;
  padding: 0.85rem max(clamp(0.75rem, 2vw, 1.5rem), 50% - 40.5rem) 1.35rem;
  color: #d9d7d0;
  background: repeating-linear-gradient(90deg, var(--road-yellow) 0 36px, transparent 0 64px) 0 calc(100% - 6px) / 100% 3px no-repeat, var(--asphalt);
}
.masthead h1 {
  margin: 0;
  padding: 0.2rem 0.8rem;
  border: 2px solid #fff;
  border-radius: 7px;
  box-shadow: 0 0 0 3px var(--sign-green);
  font-size: 1.6rem;
  font-weight: 700;
  letter-spacing: 0.02em;
  color: #fff;
  background: var(--sign-green);
}
.masthead p { flex: 1 1 14rem; margin: 0; font-size: 0.9rem }
.masthead [role=tablist] { border: 0; box-shadow: none }
.masthead [role=tab] { font-weight: 600; color: inherit }
.masthead [role=tab][aria-selected=true] { color: #fff }
.to-secure {
  position: relative;
  padding: 0.1rem 0.4rem;
  border-radius: 1rem;
  font-size: 0.8rem;
  background: #ffffff26;
}
.to-secure svg { display: inline; margin-inline-end: 0.2rem; vertical-align: -0.15em }
.to-secure.some { color: #1b1b1b; background: var(--cone-orange) }
main > [role=tabpanel] { margin: 0; padding: 0 }

.desk {
  display: grid;
  grid-template-columns: 23.5rem minmax(0, 1fr);
  gap: 1rem;
  align-items: start;
}
.asking, .telling { display: grid; grid-template-columns: minmax(0, 1fr); gap: 1rem }
.asking { min-width: 0; margin: 0; padding: 0; border: 0 }
.asking :is(input:not([type=radio]), select):disabled { opacity: 1; background: var(--muted) }
.messages, .layers { grid-column: 1 / -1 }
.answer > header { display: flex; flex-wrap: wrap; align-items: baseline; gap: 0 0.75rem }
.answer > header p { flex: 1 1 14rem; margin: 0 }

.panel {
  --background: var(--card);
  display: grid;
  grid-template-columns: minmax(0, 1fr);
  gap: 0.75rem;
  padding: clamp(0.75rem, 2vw, 1rem);
  border: 1px solid var(--border);
  border-radius: 10px;
  background: var(--card);
}
.panel h2 { margin: 0; font-size: 1.35rem; font-weight: 700; letter-spacing: 0 }
.panel > p { margin: 0 }
.panel table { font-size: 0.875rem }
.note { font-size: 0.875rem; color: var(--muted-foreground) }

/* These are radio buttons, made large enough for a gloved thumb. */
.choices { display: grid; grid-auto-flow: column; grid-auto-columns: 1fr; gap: 0.375rem }
.choices label {
  position: relative;
  display: flex;
  align-items: center;
  justify-content: center;
  gap: 0.4rem;
  width: auto;
  min-height: 2.6rem;
  padding: 0 0.55rem;
  border: 1px solid var(--input);
  border-radius: var(--radius);
  font-size: 0.9rem;
  font-weight: 600;
  line-height: 1.1;
}
.choices input {
  position: absolute;
  inset: 0;
  width: 100%;
  height: 100%;
  margin: 0;
  opacity: 0;
  cursor: pointer;
}
.choices input:disabled { cursor: not-allowed }
.choices label:hover:has(:enabled:not(:checked)) { background: var(--muted) }
.choices label:has(:checked) {
  border-color: var(--primary);
  color: var(--primary-foreground);
  background: var(--primary);
}
.choices label:has(:focus-visible) { outline: 2px solid var(--ring); outline-offset: 2px }

.tint-county { --tint: #1f66c1 }
.tint-town { --tint: #7b3fb8 }
.tint-state { --tint: #0b6b45 }
.tint-drainage { --tint: #087b8c }
.tint-railroad { --tint: #6b4a35 }
.tint-electric { --tint: #8f6c00 }
.tint-engineer { --tint: #55606e }
.tint-okafor { --tint: #a85a00 }
.tint-lindqvist { --tint: #0a7a70 }
.tint-baptiste { --tint: #b02f7a }
.tint-grange { --tint: #5e7012 }
.tint-quarry { --tint: #a03c8f }
.tint-yoder { --tint: #7d6420 }
.tint-timber { --tint: #2f7530 }
.tint-camp { --tint: #9c4f1c }
.tint-disputed { --tint: #cf2318 }

.pin {
  display: inline-grid;
  place-items: center;
  width: 1.6rem;
  height: 1.6rem;
  border-radius: 50%;
  font-size: 0.875rem;
  font-weight: 700;
  color: #fff;
  background: var(--tint);
}
.pin.tint-disputed { border-radius: 3px }

/* In one column, the safety advice lies between the questions and the answer. */
@media (width < 60rem) {
  .desk { grid-template-columns: minmax(0, 1fr) }

  /* A control that gets the focus is brought clear of the strip that repeats the headline. */
  html { scroll-padding-top: calc(var(--strip-height) + 0.25rem) }
}

/* Three tabs have to fit a phone, so a cone stands in for the count's words. */
@media (width < 30rem) {
  .masthead [role=tablist] { gap: 0.75rem }
  .masthead [role=tab] { font-size: 0.9rem }
  .to-secure span { position: absolute; width: 1px; overflow: hidden; clip-path: inset(50%) }
}

@media print {
  html, body { background: none; print-color-adjust: exact }
  .desk, .telling { display: block }
  .desk section { margin-bottom: 1rem }
  main .starts, main .locator, .asking, .masthead [role=tablist], button, figcaption {
    display: none !important;
  }
}
