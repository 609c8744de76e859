.specimen { position: relative; display: grid; gap: .35rem; font-size: .88rem; line-height: 1.2 }
.specimen p { margin: 0 }

.close {
  position: absolute;
  top: -.35rem;
  right: 0;
  z-index: 1;
  padding: .1rem .4rem;
  background: none;
  border-color: transparent;
}

.portrait { justify-self: center; width: 7rem }
h3 { margin: 0 0 .15rem; font-size: 1.1rem; font-weight: 600; line-height: 1.15 }

/* Scrolling to the name brings the note under it too. */
h3 { scroll-margin-block: .4rem 3rem }

.stays {
  display: grid;
  gap: .2rem;
  margin: 0;
  padding: .35rem 0 0;
  list-style: none;
  border-top: 1px solid var(--rule);
}

.stays li {
  display: grid;
  grid-template-columns: 1fr auto;
  gap: 1px .3rem;
  margin: 0;
  font-size: .84rem;
}

.longest, .outcome b { color: var(--madder) }
.held { font-style: italic }

.bar {
  grid-column: 1 / -1;
  min-width: 3px;
  height: 6px;
  background: var(--tint);
  border: 1px solid #33261a88;
}

@media (width <= 68.75em) {
  .specimen { grid-template-columns: 6.5rem minmax(0, 1fr); column-gap: .6rem }
  .portrait { width: 100% }
  h3 { padding-right: 1.8rem; font-size: 1rem }
  .held, .stays, .outcome { grid-column: 1 / -1 }
}

@media (width < 20em) {
  .specimen { grid-template-columns: 4rem minmax(0, 1fr) }
}

@media (forced-colors: active) {
  .bar { border-color: CanvasText; forced-color-adjust: none }
}
