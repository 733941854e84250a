.series-0 { --series: var(--cheap); }
.series-1 { --series: light-dark(#4a7fc1, #82b1ec); }
.series-2 { --series: light-dark(#9a62b3, #c99ade); }
.series-3 { --series: light-dark(#946b43, #d0a67c); }
.series-4 { --series: light-dark(#667078, #a9b3bb); }

figure { --series: var(--muted-foreground); margin: 0; color: var(--muted-foreground); font-size: 0.8rem; }
figcaption { display: flex; flex-wrap: wrap; gap: 0.2rem 1rem; margin: 0; }
figcaption span { display: flex; align-items: center; gap: 0.4rem; }
.swatch { width: 1rem; height: 3px; background: var(--series); }

.plot { position: relative; height: clamp(11rem, 24vw, 16rem); margin: 1.25rem 0.4rem 2.6rem 3.4rem; }
svg { position: absolute; inset: 0; width: 100%; height: 100%; overflow: visible; }
polyline { fill: none; stroke: var(--series); stroke-linejoin: round; stroke-width: 2; vector-effect: non-scaling-stroke; }

.grid-line { position: absolute; inset-inline: 0; border-top: 1px solid var(--border); }
.grid-line span { position: absolute; right: calc(100% + 0.6rem); translate: 0 -50%; }

.days { position: absolute; inset: calc(100% + 0.4rem) 0 auto; display: flex; justify-content: space-between; line-height: 1.2; text-align: center; }
.days > :first-child { text-align: start; }
.days > :last-child { text-align: end; }
.days > :only-child { margin: auto; text-align: center; }
.days small { display: block; font-size: 0.9em; }

.point { position: absolute; translate: -50% -50%; }
/* This gives the pointer more to hit. */
.point::after { position: absolute; inset: -7px; content: ""; }
.point:hover { opacity: 1; scale: 1.4; }

.mark-dot, .mark-hidden { width: 7px; height: 7px; border-radius: 50%; background: var(--series); }
.mark-hidden { opacity: 0; }
.mark-sale { width: 12px; height: 12px; border: 2px solid var(--series); border-radius: 50%; background: var(--tag-yellow); }
.mark-shrink { z-index: 1; width: 11px; height: 11px; background: var(--dear); rotate: 45deg; }
