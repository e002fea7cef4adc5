.finish-report { grid-column: 1 / -1; display: grid; grid-template: minmax(0, 1fr) / minmax(0, 56rem) minmax(30%, 1fr) }
.ground svg { position: absolute; inset: 0 }

@media print {
  .finish-report { display: block }
  .ground { height: 20rem; break-inside: avoid }
}

@media screen and (max-width: 899px) {
  .finish-report { display: flex; flex-direction: column-reverse }
}
