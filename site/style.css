@import "stet/look";

@palette { color: #27406e; gray: warm }

:root {
  --font-size: 15px;
  --font-heading: "Iowan Old Style", "Palatino Linotype", Palatino, Georgia, "Liberation Serif", serif;
  --radius: 6px;
  --navy: #16233f;
  --poppy: #c8272d;
  --brass: #c9a24a;
  --lawn: light-dark(#a9b894, #39473a);
  --paving: light-dark(#e9e2d1, #8b887f);
  --curb: light-dark(#bfb59d, #66645d);
  --chalk: light-dark(#46557a, #1b2744);
}

/* Each foot has one color, wherever it's shown. */
.left { --foot: light-dark(#27559c, #8db4f2) }
.right { --foot: light-dark(#94600a, #e6b85c) }

h2 { font-family: var(--font-heading) }

.app { display: flex; flex-direction: column; min-height: 100dvh }
.app > main { flex: 1; min-height: 0; display: grid; grid-template: minmax(0, 1fr) auto / minmax(0, 1fr) }
.workspace { display: grid; grid-template: minmax(0, 1fr) / minmax(0, 1fr) 21.5rem; margin: 0; padding: 0 }

.sheet-of-work { padding: 0.85rem 1rem; overflow-y: auto }
.sheet-of-work > header { display: flex; flex-wrap: wrap; align-items: center; justify-content: space-between; gap: 0.5rem; margin-bottom: 0.6rem }
.sheet-of-work > header h2 { font-size: 1.25rem }
.sheet-of-work > header p { margin: 0; color: var(--muted-foreground) }

.sidebar { overflow-y: auto; border-left: 1px solid var(--border); background: var(--card) }
.sidebar > section { display: grid; gap: 0.55rem; padding: 0.85rem 1rem; border-bottom: 1px solid var(--border) }
.sidebar > section:last-child { border-bottom: 0 }
.sidebar h2 { font-size: 1.25rem }
.sidebar :is(h2, p, ul) { margin: 0 }

/* The lawn carries on past the drawing, to fill whatever shape the window leaves for it. */
.ground { position: relative; min-width: 0; min-height: 0; background: var(--lawn); overflow: hidden }
.ground > .zoomable { position: absolute; inset: 0 }
.ground svg[role] { display: block; width: 100%; height: 100%; overflow: visible }

.timeline { border-top: 1px solid var(--border); background: var(--card) }

@media screen and (min-width: 900px) and (min-height: 620px) {
  .app { height: 100dvh }
}

@media screen {
  .paper-only { display: none }
}

@media print {
  :root, body { color-scheme: light; background: white }
  .app, .app > main, .workspace { display: block; min-height: 0 }
  .sidebar, .app > .screen-only { display: none }
  .sheet-of-work { overflow: visible }
}

/* On a small screen the page scrolls, with the timeline straight under the drawing. */
@media screen and (max-width: 899px), screen and (max-height: 619px) {
  .app > main { display: flex; flex-direction: column }
  .workspace { display: contents }
  .ground { height: min(64vw, 70dvh) }
  .sidebar { order: 1; border-top: 1px solid var(--border); border-left: 0 }
}
