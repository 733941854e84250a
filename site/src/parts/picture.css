.picture {
  display: grid;
  flex: none;
  place-items: center;
  width: 2.9rem;
  height: 2.9rem;
  border-radius: 50%;
  background: color-mix(in srgb, var(--tag-yellow) 22%, transparent);
  font-size: 1.5rem;
}
