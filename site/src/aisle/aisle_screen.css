.aisle { display: grid; grid-template-columns: minmax(0, 1fr); align-items: start; gap: 1.25rem; }

@media (min-width: 56rem) {
  .aisle { grid-template-columns: 26rem minmax(0, 1fr); }
}
