.paving { fill: var(--paving); stroke: var(--curb); stroke-width: 22; stroke-linejoin: round }
.joint { fill: none; stroke: var(--curb); stroke-width: 3; opacity: 0.4 }
.stone { fill: #f4f0e6; stroke: #a39a86; stroke-width: 3; stroke-linejoin: round }
.stone.shaded { fill: #c9c1ae }
.shadow { fill: #0003 }
.wreath { fill: none; stroke: var(--poppy); stroke-width: 7 }
.water { fill: #86b6c9 }
.ripple { fill: none; stroke: #fff8; stroke-width: 3 }
.leaves { fill: #4f7a4a }
.leaves.lit { fill: #679359 }
.dais { fill: #6d1f2c }
.dais-edge { fill: none; stroke: var(--brass); stroke-width: 4 }
.brass { fill: var(--brass) }
.banner { fill: #27406e }

.compass { position: absolute; left: 0.6rem; bottom: 0.4rem; margin: 0; font-size: 0.75rem; color: light-dark(#26301f, #d5dccd); pointer-events: none }
