input { flex: 1 1 10rem; max-width: 23rem; margin-inline-start: auto; }
.cards { grid-template-columns: repeat(auto-fill, minmax(min(19rem, 100%), 1fr)); }

.item {
  display: grid;
  grid-template-columns: auto minmax(0, 1fr);
  align-content: start;
  gap: 0.6rem 0.8rem;
  color: inherit;
  text-decoration: none;
}

.item:hover { border-color: var(--cheap); }
.item > * { margin: 0; }

svg, .badges { grid-column: 1 / -1; }
svg { width: 100%; height: 3rem; overflow: visible; }
polyline { fill: none; stroke: var(--cheap); stroke-linejoin: round; stroke-width: 1.5; vector-effect: non-scaling-stroke; }
.badges { display: flex; flex-wrap: wrap; gap: 0.4rem; }
.badges:empty { display: none; }
