.size { display: grid; grid-template-columns: 1fr 1fr; gap: 0.6rem }
.size .number { width: 100% }
.kinds { display: flex; flex-wrap: wrap; gap: 0.35rem }
header { display: flex; align-items: center; justify-content: space-between }
