/* The last row is kept for a refusal, whose going would otherwise shift a column that's scrolled. */
.controls {
  display: grid;
  grid-template-rows: repeat(4, auto) 1.2rem;
  gap: .45rem;
  padding-top: .7rem;
  border-top: 3px double var(--rule);
}

.sliders { display: grid; gap: .15rem }

.slider {
  display: grid;
  grid-template-columns: 1fr auto;
  gap: 0;
  font-size: 1rem;
  font-weight: 400;
  line-height: 1.2;
}

.slider input { grid-column: 1 / -1 }
.reading { color: var(--madder); font-style: italic }

.choice { display: flex; gap: .3rem; align-items: center }
.choice > :first-child { flex: 0 0 2.3rem; font-size: 1rem; font-weight: 400 }
.choice input { flex: 0 0 4rem; width: 4rem; text-align: center }
.refusal { margin: 0; color: var(--madder); font-style: italic; line-height: 1.2 }
.shelf { display: none }

/* The three orders only just fit, so in a wider font their labels have to wrap. */
.choice button { flex: 1 1 auto; padding-inline: .2rem; line-height: 1.05; white-space: normal }

@media (width <= 47.5em) and (height >= 18em) {
  .controls { grid-template-rows: none; order: 1; border: 0 }
  .choice :is(button, input) { min-height: 2.5rem; font-size: 1rem }

  .sliders {
    position: fixed;
    inset: auto 0 0;
    z-index: 3;
    grid-template-columns: repeat(4, minmax(0, 1fr));
    gap: .2rem .6rem;
    height: var(--dock-height);
    padding: .4rem .8rem;
    background: var(--paper);
    border-top: 3px double var(--faded);
  }

  .slider {
    grid-template-columns: minmax(0, 1fr);
    font-size: .82rem;
    text-align: center;
    white-space: nowrap;
  }

  .shelf { display: block; grid-column: 1 / -1; height: 1.1rem }
}

/* Four abreast would be too short for a finger to set. */
@media (width <= 32.5em) and (height >= 18em) {
  .sliders { grid-template-columns: repeat(2, minmax(0, 1fr)); gap: 0 1.2rem; padding-bottom: .2rem }
  .slider { line-height: 1.1 }
}

@media (width < 20em) {
  .sliders { column-gap: .3rem; padding-inline: .3rem }
}
