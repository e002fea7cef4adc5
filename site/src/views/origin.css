.origin { pointer-events: none }
circle, path { fill: none; stroke: #a81c22; stroke-width: 2px; vector-effect: non-scaling-stroke }
text { fill: #a81c22; stroke: #fffdf7; stroke-width: 0.25em; stroke-linejoin: round; paint-order: stroke; font-size: 60px; font-weight: 700 }

@media (max-width: 640px) {
  .drawing-board .origin > * { scale: 1.5 }
}
