.dial {
  position: relative;
  container-type: inline-size;
  background: radial-gradient(closest-side, #1e4740, #17363100);
}
svg { display: block; width: 100%; overflow: visible; }
.turntable { transition: rotate 0.7s cubic-bezier(0.3, 0, 0.2, 1); }

.pearl { fill: var(--faint); }
.pointer circle { fill: #fff; }
.pointer path { fill: none; stroke: #fff; stroke-width: 2.5; stroke-linecap: round; stroke-linejoin: round; }

/* --hole is the share of the dial's width that the ring leaves open. A longer sentence is set smaller. */
.middle {
  position: absolute;
  inset: 0;
  display: grid;
  place-content: center;
  gap: 1cqw;
  width: calc(var(--hole) * 84%);
  margin: 0 auto;
  text-align: center;
  pointer-events: none;
}
.middle .eyebrow { font-size: max(0.6rem, 2.3cqw); }
.advice { font-size: calc(var(--hole) * min(9.6cqw, 27cqw / sqrt(var(--words)))); font-style: italic; line-height: 1.15; text-wrap: balance; }
.advice span { display: inline-block; }
.advice.none { color: var(--faint); }
