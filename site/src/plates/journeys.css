.chart { margin-block: auto }
.hour-line { stroke: var(--rule); stroke-width: .6; stroke-dasharray: 1 2.5 }
.hour { font-size: 12px; font-style: italic }
.chart .tray-number { font-size: 10.5px; text-anchor: end }
.ribbon { cursor: pointer }
.backing { fill: transparent; stroke: none }
.ribbon:hover .backing, .picked .backing { fill: #e6d3a066 }
.picked .backing { stroke: var(--madder); stroke-width: .8 }
.stay { fill: var(--tint); stroke-width: .5 }
.now { fill: var(--madder); stroke: var(--madder); pointer-events: none }
.hold { stroke: var(--madder); stroke-width: 5; stroke-dasharray: .9 1.3; stroke-linecap: butt }
.ready { stroke-width: 1.5; stroke-linecap: butt }
.pause { fill: var(--plate); stroke-width: .7 }

.legend {
  display: flex;
  flex-wrap: wrap;
  gap: 0 .45rem;
  justify-content: center;
  margin: 0;
  padding: 0;
  font-size: .82rem;
  font-style: italic;
  line-height: 1.2;
  list-style: none;
}

.legend li { margin: 0 }
.legend .dot { width: .45rem; height: .45rem; border-radius: 50% }
.legend .tick { width: 2px; background: var(--ink); border: 0 }

.legend .strokes {
  height: .45rem;
  background: repeating-linear-gradient(90deg, var(--madder) 0 1px, transparent 1px 3px);
  border: 0;
}

.waits, .totals {
  display: flex;
  flex-wrap: wrap;
  gap: 0 1rem;
  justify-content: center;
  margin: 0;
  line-height: 1.2;
}

.totals { margin-top: -.4rem }
:is(.waits, .totals) b { color: var(--madder); font-size: 1.15rem; font-weight: 600 }

.footnote { margin-top: -.4rem; font-size: .88rem; line-height: 1.2 }
.unready { margin: 0; color: var(--madder); font-style: italic; text-align: center }

/* The chart gives way to the legend and the footnote, and the plate keeps its height. So Plate I's
   slider holds still, and Plate III stays on a laptop's screen. */
@media (width > 68.75em) {
  :global(#plate-II) { min-height: min(30rem, 32vw); contain: size }
  .chart { min-height: 0 }
}

/* In one column, two lines are kept for the footnote instead, so that the loaves don't jump. */
@media (width <= 68.75em) {
  .footnote { align-content: center; min-height: 2.4em }
}

/* The chart is a picture, so in a high-contrast theme it keeps its paper and ink, as does its key. */
@media (forced-colors: active) {
  .chart, .legend { color: var(--ink); background: var(--plate); forced-color-adjust: none }
}
