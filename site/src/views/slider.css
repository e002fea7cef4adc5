.slider { grid-template-columns: 1fr auto; gap: 0 }
output { font-weight: 600; font-variant-numeric: tabular-nums }
input { grid-column: 1 / -1; width: 100% }
