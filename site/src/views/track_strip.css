.track { overflow-x: auto; padding: 0 1rem 0 2rem; border-top: 1px solid var(--border); user-select: none }
.lanes { position: relative; padding: 8px 0 3px; cursor: pointer }
.calls { position: relative; height: 52px }

.playhead {
  position: absolute;
  inset: 0 auto 0 0;
  width: 26px;
  background: color-mix(in srgb, var(--brass) 30%, transparent);
  border-inline: 1px solid var(--brass);
}

.chip-call {
  position: absolute;
  top: 0;
  display: flex;
  flex-wrap: wrap;
  justify-content: start;
  align-items: start;
  gap: 0;
  height: 46px;
  padding: 0;
  border: 0;
  border-radius: 6px;
  background: color-mix(in srgb, var(--foot) 12%, var(--card));
  box-shadow: inset 0 0 0 1px color-mix(in srgb, var(--foot) 45%, transparent);
  font-size: 12px;
  line-height: 23px;
  text-align: left;
  cursor: grab;
  touch-action: none;
}
.title, .lead { padding-left: 5px; white-space: nowrap; overflow: hidden; text-overflow: ellipsis }
.title { width: 100%; font-weight: 600 }
.lead { font: italic 13px/19px var(--font-heading); color: var(--muted-foreground) }

/* The pin points at the footprint that the word falls on. */
.pin {
  width: 26px;
  height: 30px;
  background: var(--foot);
  clip-path: polygon(0 0, 100% 0, 100% 74%, 50% 100%, 0 74%);
  color: var(--background);
  font-weight: 700;
  text-align: center;
}

.unheeded { --foot: var(--muted-foreground) }
.unheeded .title { text-decoration: line-through; color: var(--poppy) }

.chip-call[aria-pressed="true"] { box-shadow: inset 0 0 0 2px var(--foot); background: color-mix(in srgb, var(--foot) 22%, var(--card)) }
.dragging, .dragging .chip-call { cursor: grabbing }
