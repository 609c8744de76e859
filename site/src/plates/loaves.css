.aviary {
  display: grid;
  grid-template-columns: minmax(0, 1fr) clamp(16.5rem, 30%, 22rem);
  gap: .8rem;
  min-height: 20.2rem;
}

/* There are eight to a row, or four in a narrow window, unless their names need more room. */
.flock {
  display: grid;
  grid-template-columns: repeat(auto-fill, minmax(max(12%, 4rem), 1fr));
  margin: 0;
  padding: 0;
  list-style: none;
}

.flock li { margin: 0 }

.figure {
  display: flex;
  flex-direction: column;
  gap: 0;
  justify-content: start;
  width: 100%;
  height: 100%;
  padding: 0;
  cursor: pointer;
}

.figure[aria-pressed="true"] {
  color: var(--madder);
  background: #efe2bf;
  box-shadow: inset 0 0 0 1px var(--madder);
}

.name {
  position: relative;
  width: 100%;
  min-height: 2.3em;
  margin-top: .3rem;
  padding: 0 .25rem .14em;
  font-size: .78rem;
  font-style: italic;
  line-height: 1.08;
  text-align: center;
}

.numbered { position: absolute; inset: auto 0 100%; color: var(--faded); font-size: .72rem }

.remarks {
  display: grid;
  align-content: center;
  padding-left: .8rem;
  border-left: 1px solid var(--rule);
}

.census { text-align: center }

.census h3 {
  margin: 0;
  font-size: .78rem;
  font-weight: 400;
  letter-spacing: .16em;
  text-transform: uppercase;
}

.census ul {
  margin: .6rem 0 1rem;
  padding: 0;
  font-size: 1.15rem;
  font-style: italic;
  list-style: none;
}

.census li { margin: 0 }
.census b { color: var(--madder); font-size: 1.6rem; font-style: normal; font-weight: 400 }
.census p { margin: 0; padding-top: 1rem; font-size: .95rem; border-top: 1px solid var(--rule) }

@media (hover: hover) {
  .figure:hover { background: #efe2bf }
}

@media (width <= 68.75em) {
  .aviary { display: block }
  .aviary, .flock { grid-template-columns: repeat(auto-fill, minmax(max(24%, 4rem), 1fr)) }

  .remarks {
    margin-top: .5rem;
    padding: .5rem 0;
    background: var(--plate);
    border: 0;
    border-top: 3px double var(--rule);
  }

  .remarks.open { position: sticky; bottom: var(--dock-height) }

  /* The card steps aside while the keyboard is choosing another loaf. */
  .flock:has([aria-pressed="false"]:focus-visible) + .remarks { position: static }
}

/* A small window has no room for a card over the loaves, so it opens under its own loaf's row. */
@media (width <= 68.75em) and (height < 36em), (width < 20em) {
  .aviary { display: grid; grid-auto-flow: dense; gap: 0 }
  .flock { display: contents }
  .remarks { grid-column: 1 / -1 }
  .remarks.open { position: static; border-bottom: 3px double var(--rule) }
}
