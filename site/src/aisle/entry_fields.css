.pair { grid-template-columns: minmax(0, 1fr) 9.5rem; }
.use-by:nth-child(3) { grid-column: 1 / -1; }
