/* The caption keeps one height, so that the sliders below it don't move while they're held. */
.caption {
  display: flex;
  flex: 0 1 27rem;
  flex-direction: column;
  gap: .5rem;
  padding-top: .7rem;
  border-top: 3px double var(--rule);
}

.passage { display: grid; gap: .45rem }

.passage h2 {
  display: flex;
  align-items: baseline;
  justify-content: space-between;
  margin: 0;
  font-size: 1.3rem;
  font-weight: 600;
}

.passage small { color: var(--faded); font-size: .85rem; font-style: italic; font-weight: 400 }
.passage p { margin: 0; font-size: 1.05rem; line-height: 1.36 }

.comparison { width: 100%; margin: 0; border: 0 }

.comparison :is(th, td) {
  height: auto;
  padding: .2rem 0;
  color: var(--ink);
  font-size: .95rem;
  font-weight: 400;
  text-align: right;
  background: none;
  border-color: var(--rule);
}

.comparison thead th { font-size: .85rem; font-style: italic }
.comparison tbody th { text-align: left }
.comparison tbody td { color: var(--madder); font-weight: 600 }

/* Five columns need smaller type, and centring keeps a count from running into the time. */
.crowded tbody :is(th, td) { font-size: .88rem; white-space: nowrap }
.crowded thead th { font-size: .8rem; vertical-align: bottom }
.crowded tr > :not(:first-child) { padding-left: .3rem }

@media (width >= 20em) {
  .crowded tr > :is(:nth-child(3), :nth-child(4)) { text-align: center }
}

/* Four lines are kept for the remark, so that nothing moves as it comes and goes. */
.under-table { flex: none; height: 4.9em; font-size: .9rem; line-height: 1.2 }
.remark { margin: 0; color: var(--madder); font-style: italic }

.suggestion {
  min-height: 2.5em;
  margin: auto 0 0;
  color: var(--faded);
  font-size: .95rem;
  font-style: italic;
  line-height: 1.25;
}

.suggestion button {
  display: inline;
  width: auto;
  color: var(--madder);
  font: inherit;
  text-decoration: underline;
  cursor: pointer;
}

.turning { display: flex; gap: .4rem }
.turning button { min-height: 2.3rem; font-size: 1rem }
.turning .primary { flex: 1 }

/* A phone with a large font has no room for five columns, so that table is turned on its side. */
@media (width < 20em) {
  .crowded { display: grid; grid-auto-flow: column; grid-template: repeat(5, auto) / repeat(3, auto) }
  .crowded :is(thead, tbody, tr) { display: contents }
  .crowded thead th { text-align: left }
  .crowded tbody th { text-align: right }
  .under-table { height: 7.3em }
  .turning .primary { line-height: 1.05; white-space: normal }
}
