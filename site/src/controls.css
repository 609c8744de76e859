.controls { display: grid; gap: .45rem; padding-top: .7rem; border-top: 3px double var(--rule) }
.sliders { display: grid; gap: .15rem }
.slider { display: grid; grid-template-columns: 1fr auto; gap: 0; font-size: 1rem; font-weight: 400; line-height: 1.2 }
.slider input { grid-column: 1 / -1 }
.reading { color: var(--madder); font-style: italic }

.choice { display: flex; gap: .3rem; align-items: center }
.choice > :first-child { flex: 0 0 2.3rem; font-size: 1rem; font-weight: 400 }
.choice button { flex: 1 1 auto; padding-inline: .3rem }
.choice input { flex: 0 0 4rem; width: 4rem; text-align: center }
.refusal { margin: 0; color: var(--madder); font-style: italic }
