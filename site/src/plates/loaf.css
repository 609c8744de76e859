.perched { overflow: visible }
.edge { stroke-width: 3.6 }

.contour {
  fill: currentColor;
  stroke: #3b2a1c99;
  stroke-width: .55;
  stroke-dasharray: 31 2 9 3 17 2 3 2;
}

.blisters { fill: #ecd2a4; stroke-width: .4 }
.face { fill: #fbf1d6; stroke: currentColor }
.seam { stroke: #b9ab8c; stroke-width: 3 }
.holes { fill: #c9a66b; stroke: #6b4c28; stroke-width: .45 }
.cavern { fill: #6e5133; stroke-width: .8 }
.whole { stroke-width: 4 }
