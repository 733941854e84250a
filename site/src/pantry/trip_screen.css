.cards { grid-template-columns: repeat(auto-fill, minmax(min(22rem, 100%), 1fr)); align-items: start; }
.trip-total strong { font-size: 1.5rem; }

.heading { display: flex; align-items: baseline; justify-content: space-between; gap: 0.75rem; }
.list { margin: 0; }
.list small { white-space: normal; }
.stop li { padding: 0; }

.errand { display: flex; align-items: center; gap: 0.75rem; width: 100%; padding-block: 0.6rem; text-align: start; }
.what { display: grid; flex: 1; min-width: 0; overflow-wrap: anywhere; }
.what small { color: var(--muted-foreground); }
