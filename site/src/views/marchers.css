.boot { fill: #15161a }
.glove { fill: white; stroke: #0005; stroke-width: 2 }
.blazer { fill: #1d2f55; stroke: #ffffff59; stroke-width: 2 }
.strained .blazer { fill: var(--poppy) }
.sleeve { stroke: #1d2f55; stroke-width: 13 }
.strained .sleeve { stroke: var(--poppy) }
.face { fill: #d9a984 }
.beret { fill: #7d2236; stroke: #0004; stroke-width: 2 }
.cap-badge { fill: #f0cd6e }
.alarm { fill: var(--poppy); fill-opacity: 0.2; stroke: var(--poppy); stroke-width: 5 }
.trail, .overstride { fill: none; stroke-linecap: round; stroke-linejoin: round }
.trail { stroke: var(--chalk); stroke-width: 8; stroke-dasharray: 1 20; opacity: 0.7 }
.overstride { stroke: var(--poppy); stroke-width: 20; opacity: 0.75 }
.finish { fill: var(--paving); stroke: var(--chalk); stroke-width: 6; opacity: 0.75 }
.name-tag { font-size: 25px; font-weight: 600; text-anchor: middle; fill: var(--navy); stroke: var(--paving); stroke-width: 7; paint-order: stroke }
.name-tag.strained { fill: light-dark(var(--poppy), #70090d) }
