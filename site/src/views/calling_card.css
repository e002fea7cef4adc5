.desk { padding: 1.5rem 1rem; background: var(--lawn); overflow-y: auto }

.calling-card {
  max-width: 42rem;
  margin: 0 auto;
  padding: 1.4rem 1.75rem;
  border: 1px solid var(--navy);
  outline: 3px double var(--brass);
  outline-offset: -9px;
  background: #fffdf7;
  box-shadow: 0 8px 28px #0003;
  color: #14161c;
}
.calling-card p { margin: 0 }
header, .particulars, .measuring { text-align: center }
.calling-card h2 { margin: 0; font-size: 1.6rem; overflow-wrap: anywhere }
.particulars, .measuring, .legend, .remark, .chalk, .footing span { color: #555; font-size: 0.85rem }

.calling-card svg { display: block; width: 100%; height: 15rem; margin: 0.6rem 0; overflow: visible }
.outline, .route { fill: none; stroke-linejoin: round; vector-effect: non-scaling-stroke }
.outline { stroke: #a39a86 }
.route { stroke: var(--navy); stroke-width: 2.5 }
text { fill: #555; stroke: #fffdf7; stroke-width: 0.4em; paint-order: stroke; text-anchor: middle }

.legend { display: flex; justify-content: space-between; padding: 0 0 0.2rem 2.1rem }
ol { margin: 0 0 0.5rem; padding: 0; border-top: 2px solid var(--navy); list-style: none }

li {
  display: grid;
  grid-template-columns: 1.5rem auto 1fr auto;
  align-items: center;
  gap: 0 0.6rem;
  margin: 0;
  padding: 0.3rem 0;
  border-bottom: 1px solid #d9d3c3;
  break-inside: avoid;
}

.ordinal {
  border-radius: 50%;
  background: var(--foot);
  color: white;
  font-size: 0.85rem;
  font-weight: 700;
  line-height: 1.5rem;
  text-align: center;
  print-color-adjust: exact;
}
.spoken { font: 1.3rem var(--font-heading) }
.spoken b { text-transform: uppercase; letter-spacing: 0.03em }

.count {
  display: inline-block;
  min-width: 1.8rem;
  padding: 0 0.15rem;
  border: 1px solid #8b8574;
  border-radius: 4px;
  font: 600 0.95rem/1.45 var(--font-sans);
  text-align: center;
  vertical-align: 0.1em;
}
.remark strong, .caution { color: #a81c22 }
.wait, .chalk, .missed { grid-column: 2 / -1 }
.wait { font-weight: 700 }
.missed { color: #a81c22; font-size: 0.85rem; font-weight: 700 }
.caution { font-size: 0.9rem }
.footing { white-space: nowrap }
.footing b { color: var(--foot) }
.footing span { display: inline-block; min-width: 1.8rem; text-align: right }

@media (max-width: 560px) {
  .desk { padding: 0.75rem 0.5rem }
  .calling-card { padding: 1.1rem }
  li { grid-template-columns: 1.5rem 1fr auto }
  .spoken { font-size: 1.1rem }
  .remark { grid-area: 2 / 2 / 3 / 4 }
  .wait ~ .remark { grid-row: 3 }
}

@media print {
  .desk { padding: 0; background: none; overflow: visible }
  .calling-card { box-shadow: none; background: none }
}
