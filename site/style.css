@import "stet/look";

@palette { color: #1d6b45; gray: warm }

:root {
  --radius: 10px;
  --font-size: 15px;
  --font-heading: "Iowan Old Style", "Palatino Linotype", Charter, Georgia, serif;
  --paper: light-dark(#f7f3e8, #171613);
  --tag-yellow: #ffd83d;
  --cheap: light-dark(#1d6b45, #6fd3a0);
  --dear: light-dark(#b32d1b, #ff9585);
  --sale: light-dark(#c97a00, #ffc94d);
}

body, .shell { background: var(--paper); }
html:has(.unsaved) { scroll-padding-top: 11rem; }
h1, h2, h3, p { margin: 0; overflow-wrap: anywhere; }
main > h1, dialog h2 { margin-bottom: 1rem; }
h1 { font-size: clamp(1.6rem, 4vw, 2.2rem); }
.brand { font-family: var(--font-heading); font-size: 1.25rem; }
.brand svg { fill: var(--tag-yellow); color: #22201a; }

/* These lay out the fields of every form. */
.field > :first-child { display: block; margin-bottom: 0.375rem; font-weight: 500; }
.pair { display: grid; grid-template-columns: minmax(0, 6fr) minmax(8.6rem, 5fr); align-items: end; gap: 0.75rem; }
.with-unit { display: grid; grid-template-columns: minmax(0, 1fr) minmax(0, 1fr); align-items: end; gap: 0.3rem; }
.with-unit label { grid-template-columns: minmax(0, 1fr); white-space: nowrap; }
:is(.field, .pair, .with-unit) :is(input, select) { width: 100%; min-width: 0; }
.with-unit select { padding-inline: 0.5rem 1.5rem; }
input:invalid:not(:focus) { border-color: var(--dear); }

.verdict-first, .verdict-ordinary { --verdict: var(--foreground); }
.verdict-lowest, .verdict-good { --verdict: var(--cheap); }
.verdict-high { --verdict: var(--dear); }

.cards { display: grid; grid-template-columns: repeat(auto-fit, minmax(min(20rem, 100%), 1fr)); gap: 1rem; }
.card.stack { --gap: 0.8rem; align-content: start; }
.cards[hidden], .pair[hidden] { display: none; }
