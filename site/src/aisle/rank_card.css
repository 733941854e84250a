h2 { color: var(--verdict); font-size: 1.75rem; }

.line {
  position: relative;
  height: 1.1rem;
  margin: 1.7rem 0.6rem 0.3rem;
}

.line::before {
  position: absolute;
  inset: 0 -0.6rem;
  border-radius: 1rem;
  background: linear-gradient(90deg, var(--cheap), var(--tag-yellow), var(--dear));
  content: "";
  opacity: 0.3;
}

.dot, .pin { position: absolute; translate: -50%; }
.dot { top: 0.3rem; width: 0.5rem; height: 0.5rem; border-radius: 50%; background: var(--foreground); opacity: 0.35; }

.pin { bottom: 1.4rem; padding: 0 0.4rem; border-radius: 4px; background: var(--foreground); color: var(--card); font-size: 0.75rem; font-weight: 700; }
.pin::after { position: absolute; top: 100%; left: calc(50% - 1px); width: 2px; height: 1.4rem; background: inherit; content: ""; }

.ends { display: flex; justify-content: space-between; color: var(--muted-foreground); font-size: 0.8rem; }
