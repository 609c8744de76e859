.guide {
  display: grid;
  grid-template-columns: 20rem minmax(0, 1fr);
  gap: 1.6rem;
  max-width: 94rem;
  margin: 0 auto;
  padding: 0 1.4rem;
}

.margin {
  position: sticky;
  top: 0;
  display: flex;
  flex-direction: column;
  gap: .8rem;
  height: 100dvh;
  padding: 1rem .25rem;
  overflow-y: auto;
}

h1 {
  margin: 0;
  font-size: 2.7rem;
  font-style: italic;
  font-weight: 400;
  line-height: 1.05;
  text-align: center;
}

h1 small {
  display: block;
  color: inherit;
  font-size: .8rem;
  font-style: normal;
  letter-spacing: .28em;
  text-transform: uppercase;
}

.plates {
  display: grid;
  grid-template-columns: minmax(0, 4fr) minmax(0, 3fr);
  gap: 1.1rem;
  align-content: start;
  padding: 1rem 0 3rem;
}

.spread { grid-column: 1 / -1 }

@media (width <= 68.75em) {
  .guide { grid-template-columns: 18.5rem minmax(0, 1fr) }
  .plates { grid-template-columns: minmax(0, 1fr) }
}

@media (width <= 47.5em) {
  .guide {
    grid-template-columns: minmax(0, 1fr);
    gap: .7rem;
    padding: .8rem .8rem var(--dock-height);
  }

  .margin, .plates { display: contents }
  .appendix { order: 2; padding-bottom: 2rem }
}
