.cards { grid-template-columns: repeat(auto-fill, minmax(min(22rem, 100%), 1fr)); }

.title { display: flex; flex-wrap: wrap; align-items: center; gap: 0.4rem 0.75rem; }
.title > div { flex: 1 1 5rem; min-width: 0; }
.title a { color: inherit; text-decoration: none; }
.title a:hover { text-decoration: underline; }

.lots { margin: 0; }
.lots li { gap: 0.25rem; }
.lots small { white-space: normal; }
