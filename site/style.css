@import "stet/look";

@palette { color: #9c3b26 }

:root {
  --paper: #efe5cd;
  --plate: #f8f1de;
  --ink: #33261a;
  --faded: #6b5a45;
  --rule: #b9a784;
  --madder: #9c3b26;
  --radius: 2px;
  --font-size: 16px;
  --font-sans: "Iowan Old Style", "Palatino Linotype", Palatino, Georgia, "Liberation Serif", serif;
  --font-heading: var(--font-sans);
}

html, body, .light { background: var(--paper); color: var(--ink) }

/* An engraving is ink lines, which these classes tint as a colourist would. */
.engraving {
  display: block;
  width: 100%;
  height: auto;
  fill: none;
  stroke: var(--ink);
  stroke-linecap: round;
  stroke-linejoin: round;
}

.engraving .fine { stroke-width: .5 }
.engraving .wood { fill: #b8976a; stroke-width: .8 }
.engraving .leaf { fill: #9aa873; stroke-width: .6 }
