.drawing-board { position: absolute; inset: 0; user-select: none; touch-action: none; outline: none }
.handle { cursor: grab; outline: none }
.handle :is(circle, rect) { stroke-width: 2px; vector-effect: non-scaling-stroke }
.halo { fill: transparent; stroke: var(--chalk); stroke-dasharray: 4 4 }
.knob { fill: white; stroke: var(--navy) }
.knob.start { fill: var(--brass) }
.arrow { fill: var(--navy) }
.side-label rect { fill: var(--navy) }
.side-label text { fill: white; font-size: 60px; text-anchor: middle }

.handle:is([aria-pressed="true"], :hover, :focus-visible) :is(circle, rect) {
  stroke: #1668e3;
  stroke-width: 4px;
  stroke-dasharray: none;
}
.handle:is([aria-pressed="true"], :hover, :focus-visible) { --peg-edge: #1668e3; --peg-edge-width: 4px }

/* The drawing shrinks on a phone, but a finger doesn't. */
@media (max-width: 640px) {
  .knob, .arrow, .side-label > * { scale: 1.7 }
}
