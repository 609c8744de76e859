.ground { fill: #9dbcc433; stroke: #4a607c; stroke-width: .6 }
.level { stroke: var(--rule); stroke-width: .6 }
.lengths { fill: var(--tint); stroke-width: .6 }
.limit { stroke: var(--madder); stroke-width: 1; stroke-dasharray: 5 3 }
.queue text { font-size: 12px; font-style: italic }
.queue .level-number { fill: #4a607c; font-size: 11px; text-anchor: start }
.queue .limit-name { fill: var(--madder); text-anchor: start }
.queue .queue-reading { font-size: 13px; text-anchor: end }
.queue-reading tspan { fill: var(--madder); font-style: normal; font-weight: 600 }
