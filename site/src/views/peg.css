.planted { pointer-events: none }
rect {
  fill: #fffdf7;
  stroke: var(--peg-edge, #1d6b3c);
  stroke-width: var(--peg-edge-width, 2px);
  vector-effect: non-scaling-stroke;
}
text { fill: #14502c; font-size: 52px; font-weight: 700; text-anchor: middle }

@media (max-width: 640px) {
  .peg > * { scale: 1.5 }
}
