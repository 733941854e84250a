/* A tag is printed in the same colors by day and by night. */
.shelf-tag {
  position: relative;
  display: grid;
  grid-template-columns: minmax(0, 1fr) minmax(0, 1fr);
  overflow: hidden;
  border: 2px solid #22201a;
  border-radius: var(--radius);
  background: #fffdf5;
  color: #22201a;
  overflow-wrap: anywhere;
}

.shelf-tag > * { margin: 0; }
.unit-side, .product-side { display: grid; align-content: center; gap: 0.3rem; padding: clamp(0.8rem, 2vw, 1.25rem); }
.unit-side { background: var(--tag-yellow); }
.unit-side small { color: inherit; font-weight: 700; letter-spacing: 0.12em; text-transform: uppercase; }

.unit-price { font-weight: 600; }
.unit-price strong { display: block; font-size: clamp(2rem, 5vw, 3.4rem); font-weight: 800; letter-spacing: -0.03em; line-height: 1.05; }
.condition { font-size: 0.85rem; }

h2 { color: inherit; font-size: clamp(1.05rem, 2.5vw, 1.4rem); }
.offer { justify-self: start; padding: 0.1rem 0.5rem; border-radius: 4px; background: #c2321f; color: white; font-size: 0.85rem; font-weight: 700; }

.barcode {
  width: 8rem;
  max-width: 50%;
  height: 1.4rem;
  margin-top: 0.3rem;
  background:
    repeating-linear-gradient(90deg, currentColor 0 1px, transparent 1px 4px),
    repeating-linear-gradient(90deg, currentColor 0 2px, transparent 2px 11px);
}

.stamp {
  position: absolute;
  right: 0.6rem;
  bottom: 0.8rem;
  padding: 0 0.4rem;
  border: 2px solid;
  border-radius: 4px;
  color: #1d6b45;
  font-weight: 800;
  text-transform: uppercase;
  rotate: -8deg;
}
