.guide {
  display: grid;
  grid-template-columns: clamp(18rem, 22vw, 23rem) minmax(0, 1fr);
  gap: 1.6rem;
  max-width: 116rem;
  margin: 0 auto;
  padding: 0 1.4rem;
}

.margin {
  position: sticky;
  top: 0;
  display: flex;
  flex-direction: column;
  gap: .8rem;
  height: 100dvh;
  padding: 1rem .25rem;
  overflow-y: auto;
}

h1 { margin: 0; font-size: 2.7rem; font-style: italic; font-weight: 400; line-height: 1.05; text-align: center }
h1 small { display: block; color: inherit; font-size: .8rem; font-style: normal; letter-spacing: .28em; text-transform: uppercase }

.plates {
  display: grid;
  grid-template-columns: minmax(0, 4fr) minmax(0, 3fr);
  gap: 1.1rem;
  align-content: start;
  padding: 1rem 0 3rem;
}

.spread { grid-column: 1 / -1 }
