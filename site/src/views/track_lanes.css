.footprints { display: block }
.footprints text { font-size: 11px; text-anchor: middle; fill: var(--muted-foreground) }

.print { fill: var(--foot); stroke: var(--foot) }
.print.short { fill-opacity: 0.45 }
.print.marking { fill: none; stroke-width: 1.4 }
.print.halted { stroke: none; opacity: 0.18 }

.bands { position: relative; height: 19px }

.bands span {
  position: absolute;
  height: 16px;
  padding: 0 0.5rem;
  border-radius: 8px;
  font-size: 11px;
  font-weight: 600;
  line-height: 16px;
  white-space: nowrap;
  overflow: hidden;
  text-overflow: ellipsis;
}
.rear { background: light-dark(#27406e1c, #8db4f226) }
.wheel { z-index: 1; background: light-dark(#c9d4ea, #34496f); color: var(--foreground) }
.strain { background: var(--poppy); color: white }
