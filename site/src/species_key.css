.key { margin-top: 2rem }

h2 {
  margin: 0 0 1.2rem;
  padding-bottom: .6rem;
  font-size: 1.9rem;
  font-style: italic;
  font-weight: 400;
  text-align: center;
  border-bottom: 3px double var(--rule);
}

.entries {
  display: grid;
  grid-template-columns: repeat(auto-fill, minmax(14rem, 1fr));
  gap: 1.8rem 2rem;
}

.preface { align-self: center; margin: 0; font-size: 1.05rem; line-height: 1.4 }

.preface::first-letter {
  float: left;
  padding-right: .3rem;
  color: var(--madder);
  font-size: 3.1em;
  line-height: .85;
}

.entry { display: flex; flex-direction: column; gap: .2rem; text-align: center }
.portrait { align-self: center; width: min(82%, 14rem) }
h3 { margin: 0; font-size: 1.1rem; font-weight: 600 }
.entry p { margin: 0; font-size: .95rem; line-height: 1.25 }
.entry .marks, .seen { color: var(--faded); font-size: .85rem }
.marks i { display: block }

footer {
  display: flex;
  gap: .6rem;
  align-items: center;
  justify-content: center;
  margin-top: auto;
  padding-top: .4rem;
}
