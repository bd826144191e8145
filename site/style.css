@import "stet/look";

@palette { color: #d9ab45; gray: warm }

/* The shop is always lit the same way: gold on green velvet, with a book of cream paper below. */
:root {
  color-scheme: dark;
  --font-heading: "Iowan Old Style", "Palatino Linotype", Palatino, Georgia, "Liberation Serif", serif;
  --font-sans: var(--font-heading);
  --font-size: 17px;
  --radius: 8px;

  --velvet: #0d1f1d;
  --tray: #ffffff0b;
  --line: #e9d9ae26;
  --ivory: #f4ead2;
  --faint: #b4b8a4;
  --bright: #f0cd7a;
  --well: #93dcae;
  --ill: #f5a08c;
}

html, body { background: var(--velvet); color: var(--ivory); }

/* Each generation's gold is a different alloy, so the ring shows its history. */
.gold-0 { --gold: #e3b344; }
.gold-1 { --gold: #eba386; }
.gold-2 { --gold: #e9a48e; }
.gold-3 { --gold: #b9c67e; }
.gold-4 { --gold: #c5cb86; }
.gold-5 { --gold: #dd8a4c; }
.gold-6 { --gold: #d8dad6; }

.eyebrow { margin: 0; color: var(--faint); font-size: 0.72rem; font-weight: 400; letter-spacing: 0.14em; text-transform: uppercase; }

/* A name that someone typed keeps its own capitals, and breaks if it's too long for its line. */
.founded .dateline { font-size: 0.9rem; font-variant-caps: small-caps; letter-spacing: 0.11em; text-transform: none; }
.founded :is(.heir, .offer, .paper), dialog :is(h2, h3, p) { overflow-wrap: anywhere; }

.how { margin: 0.2rem 0 0.6rem; color: var(--faint); font-size: 0.92rem; line-height: 1.3; }

/* How much of the gold the words take up. Both the saw and the punches have one. */
.gauge { position: relative; height: 0.5rem; border-radius: 1rem; background: var(--line); }
.gauge .filled { height: 100%; border-radius: inherit; background: var(--bright); transition: width 0.3s, background 0.3s; }
.gauge.over .filled { background: var(--ill); }
.gauge .limit { position: absolute; inset-block: -0.3rem; width: 2px; background: #fff; }
.measure { margin: 0.45rem 0 0; font-size: 0.95rem; }

/* The bench's bar of buttons covers the foot of a narrow window, so the focus has to stop above it. */
@media (max-width: 44rem) {
  html { scroll-padding-bottom: 6.5rem; }
}

@media (prefers-reduced-motion: reduce) {
  *, ::before, ::after { animation: none !important; transition: none !important; }
}

/* Paper has its own inks, under the same names. */
.paper {
  --line: #3a200026;
  --faint: #66573f;
  --bright: #7a4f06;
  --well: #1d5c3a;
  --ill: #96301c;
  padding: 1.6rem clamp(1rem, 3vw, 2.2rem);
  border-radius: 3px;
  background: #f6eeda;
  box-shadow: inset 0 0 4rem #b8934230, 0 0.8rem 2rem #0006;
  color: #2b2012;
}
.paper h2 { color: inherit; }

dialog { border: 1px solid var(--line); background: #142b28; color: var(--ivory); }
dialog.roomy { width: min(52rem, 100vw - 1.5rem); max-width: none; }
dialog.roomy header { display: flex; align-items: center; justify-content: space-between; gap: 1rem; }
dialog.roomy h2 { margin: 0; color: var(--bright); font-size: 1.5rem; font-weight: 400; }

/* The punches are close together, so a tip mustn't stop a click on the one that it covers. */
.tip { max-width: 17rem; font-size: 0.88rem; pointer-events: none; }
