form { margin: 0; padding-top: 0.8rem; border-top: 1px dashed var(--border); }
.pair { grid-template-columns: minmax(0, 1fr) 9.5rem; }
button { background: var(--foreground); color: var(--paper); }
