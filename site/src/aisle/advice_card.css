h2 { font-size: 1.75rem; }

.bars { display: grid; grid-template-columns: auto 1fr auto; align-items: center; gap: 0.2rem 0.6rem; margin: 0; font-size: 0.85rem; }
.bars > div { display: contents; }
.bars dt { color: var(--muted-foreground); font-weight: 400; }
.bars dt, .bars dd { margin: 0; }
.bars dd { text-align: end; }

.bar { height: 0.55rem; border-radius: 1rem; background: color-mix(in srgb, var(--foreground) 20%, transparent); transition: width 0.2s; }
.sale .bar { background: var(--sale); }
.supply .bar { background: var(--cheap); }
