.segmented { display: flex; width: 100%; }
.segmented button { flex: 1 1 auto; padding-inline: 0.4rem; }

.sentence { display: flex; align-items: center; gap: 0.6rem; white-space: nowrap; }
.sentence input { width: 4.75rem; min-width: 0; text-align: center; }
