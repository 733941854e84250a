.receipt {
  margin: 0;
  padding: 0.6rem 0.75rem 0.9rem;
  background: var(--paper);
  font: 0.8rem / 1.7 ui-monospace, "Liberation Mono", monospace;
  /* This tears the bottom edge. */
  mask: conic-gradient(from -45deg at bottom, #000 90deg, transparent 0) 0 0 / 10px 100%;
}

li { display: flex; justify-content: space-between; gap: 0.75rem; margin: 0; white-space: nowrap; }
li span { white-space: normal; }
li:last-child { margin-top: 0.2rem; padding-top: 0.2rem; border-top: 1px dashed var(--muted-foreground); font-weight: 700; }
