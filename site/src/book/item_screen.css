.findings { --gap: 1rem; }
.sales { --gap: 0.4rem; }
