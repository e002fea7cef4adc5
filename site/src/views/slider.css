.slider { display: flex; flex-wrap: wrap; justify-content: space-between; gap: 0 }
output { font-weight: 600; font-variant-numeric: tabular-nums }
input { width: 100% }
