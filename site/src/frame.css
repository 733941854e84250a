.sample {
  display: flex;
  align-items: center;
  justify-content: space-between;
  gap: 1rem;
  padding: 0.5rem 0.5rem 0.5rem 1rem;
  border: 1px dashed var(--sale);
  border-radius: var(--radius);
  font-size: 0.9rem;
}

.sample button { flex: none; background: var(--foreground); color: var(--paper); }
main { --gap: 1.25rem; padding-top: 1.25rem; }
