.call-pin { cursor: pointer }
.stem { stroke: var(--chalk); stroke-width: 4; opacity: 0.5 }
circle { fill: var(--foot); stroke: var(--paving); stroke-width: 6 }
.chosen circle { stroke: var(--brass); stroke-width: 36; paint-order: stroke }
text { fill: var(--background); font-size: 54px; font-weight: 700; text-anchor: middle }

@media (max-width: 640px) {
  .call-pin :is(circle, text) { scale: 1.3 }
}
