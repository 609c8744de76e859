@import "stet/look";

@palette { color: #9c3b26 }

:root {
  --paper: #efe5cd;
  --plate: #f8f1de;
  --ink: #33261a;
  --faded: #6b5a45;
  --rule: #b9a784;
  --madder: #9c3b26;
  --radius: 2px;
  --font-size: 1rem;
  --dock-height: 0rem;
  --font-sans: "Iowan Old Style", "Palatino Linotype", Palatino, Georgia, "Liberation Serif", serif;
  --font-heading: var(--font-sans);
}

html, body, .light { background: var(--paper); color: var(--ink) }

/* Windows are measured in ems, so that a large font gets the layout of a smaller window. */

/* The whole spread is scaled, so that a laptop shows all three plates at once. It still grows with
   the reader's font. */
@media (width > 68.75em) {
  html { font-size: clamp(84%, min(1.11vw, 1.8vh) + (100% - 16px) / 2, 135%) }
}

/* On a phone, the sliders are docked along the bottom of the screen, unless they'd fill it. */
@media (width <= 47.5em) and (height >= 18em) {
  :root { --dock-height: 6.2rem; scroll-padding-bottom: var(--dock-height) }
}

@media (width <= 32.5em) and (height >= 18em) {
  :root { --dock-height: 8.7rem }
}

/* An engraving is ink lines, which these classes tint as a colourist would. */
.engraving {
  display: block;
  width: 100%;
  height: auto;
  fill: none;
  stroke: var(--ink);
  stroke-linecap: round;
  stroke-linejoin: round;
}

.engraving text { fill: var(--ink); stroke: none; text-anchor: middle }
.engraving .fine { stroke-width: .5 }
.engraving .wood { fill: #b8976a; stroke-width: .8 }
.engraving .leaf { fill: #9aa873; stroke-width: .6 }

:where(button:not(.plain), input:not([type="range"])) {
  height: auto;
  min-height: 1.9rem;
  padding: .1rem .7rem;
  color: var(--ink);
  font-size: .92rem;
  font-weight: 400;
  white-space: nowrap;
  background: var(--plate);
  border: 1px solid var(--faded);
  box-shadow: none;
}

button:where(:not(.plain)):hover:enabled { background: #fffaec; border-color: var(--ink) }

button[aria-pressed="true"]:not(.plain) {
  color: var(--plate);
  background: var(--ink);
  border-color: var(--ink);
}

button.primary:enabled {
  color: var(--plate);
  background: var(--madder);
  border-color: var(--madder);
}

/* A slider is a ruled line with a drop of sealing wax on it. */
input[type="range"] {
  width: 100%;
  height: 1.5rem;
  min-height: 0;
  margin: 0;
  background: linear-gradient(var(--ink), var(--ink)) center / 100% 1px no-repeat;
  cursor: pointer;
  appearance: none;
}

input[type="range"]::-webkit-slider-runnable-track { height: 1.1rem; background: none }
input[type="range"]::-moz-range-track { background: none }

input[type="range"]::-webkit-slider-thumb {
  width: 1.1rem;
  height: 1.1rem;
  margin: 0;
  background: var(--madder);
  border: 2px solid var(--plate);
  border-radius: 50%;
  box-shadow: 0 0 0 1px var(--ink);
  appearance: none;
}

input[type="range"]::-moz-range-thumb {
  background: var(--madder);
  border: 2px solid var(--plate);
  border-radius: 50%;
  box-shadow: 0 0 0 1px var(--ink);
}

/* A high-contrast theme would drop the line, which is a background, so it's drawn in that theme's ink. */
@media (forced-colors: active) {
  input[type="range"] { --ink: CanvasText; forced-color-adjust: none }
}

/* Each place has one tint, wherever it's shown. */
.tint-mixer { --tint: #eadfc4 }
.tint-hoist, .tint-passage { --tint: #c2a56f }
.tint-window, .tint-doorstep { --tint: #9dbcc4 }
.tint-rack { --tint: #aebb88 }
.tint-plank, .tint-lane { --tint: #4a607c }
.tint-flue, .tint-hearth { --tint: #e8ab55 }
.tint-oven { --tint: #b5654a }

.time-of-night { white-space: nowrap }

.swatch {
  display: inline-block;
  width: .65rem;
  height: .65rem;
  margin-right: .22rem;
  background: var(--tint);
  border: 1px solid var(--ink);
}
