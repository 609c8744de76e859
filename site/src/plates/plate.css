.plate {
  display: flex;
  flex-direction: column;
  gap: .4rem;
  min-width: 0;
  padding: .5rem .8rem .6rem;
  background: var(--plate);
  border: 1px solid var(--ink);
  outline: 1px solid var(--rule);
  outline-offset: 3px;
  scroll-margin-block: 1rem .5rem;
}

h2 { margin: 0; font-size: 1rem; font-style: italic; font-weight: 400; text-align: center }

.numeral { font-size: .78rem; font-style: normal; letter-spacing: .16em; text-transform: uppercase }

@media (width <= 47.5em) {
  .plate { margin-block: .25rem; padding-inline: .4rem }
}
