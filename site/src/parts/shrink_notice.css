.shrink {
  display: flex;
  align-items: center;
  gap: 1rem;
  padding: 0.75rem 1.25rem;
  border: 1px solid color-mix(in srgb, var(--dear) 35%, transparent);
  border-radius: var(--radius);
  background: color-mix(in srgb, var(--dear) 8%, var(--card));
}

h3 { color: var(--dear); font-size: 1.1rem; }

.old-box { display: flex; flex: none; align-items: end; width: 2.1rem; height: 3rem; border: 1.5px dashed var(--dear); border-radius: 4px; }
.new-box { width: 100%; background: var(--dear); }
