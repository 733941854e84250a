.aisle { display: grid; grid-template-columns: minmax(0, 1fr); align-items: start; gap: 1rem; }
#appraisal { --gap: 1rem; scroll-margin-top: 4rem; }

.gist {
  display: flex;
  align-items: center;
  justify-content: space-between;
  width: 100%;
  padding: 0.6rem 0.75rem;
  border-radius: var(--radius);
  background: var(--tag-yellow);
  color: #22201a;
  font-size: 0.9rem;
}

.gist strong { display: block; font-size: 1.05rem; }

@media (min-width: 56rem) {
  .aisle { grid-template-columns: 25rem minmax(0, 1fr); }
  .gist { display: none; }
}
