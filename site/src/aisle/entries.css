.pair { grid-template-columns: minmax(0, 1fr) 9.5rem; }
.pair > :nth-child(3) { grid-column: 1 / -1; }
