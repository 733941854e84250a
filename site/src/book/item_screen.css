.findings { --gap: 1rem; }
.sales { --gap: 0.4rem; }
.title { display: flex; flex: 1 1 auto; align-items: center; gap: 0.75rem; }
