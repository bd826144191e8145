.joint { cursor: pointer; outline: none; }
.joint .reach { fill: transparent; }
.joint .face { fill: #16332f; stroke: var(--bright); stroke-width: 1.5; transition: fill 0.15s; }
.joint path { stroke: var(--bright); stroke-width: 2; stroke-linecap: round; }
.joint:hover .face { fill: #3b5f52; }
.joint:focus-visible .face { stroke: #fff; stroke-width: 4; }
.joint[aria-pressed="true"]:not(:focus-visible) { opacity: 0; cursor: default; }

.new-gold {
  display: flex;
  height: 2rem;
  border-radius: 3px;
  outline: none;
  background: linear-gradient(#fff6, #fff0 40%, #3a200040), var(--gold);
}
.new-gold > * { flex-basis: 0; }
.new-gold button {
  display: flex;
  align-items: center;
  justify-content: center;
  gap: 0.2rem;
  padding: 0;
  border-radius: 0;
  border-right: 1px solid #3a200055;
  color: #2e1a04;
  font-weight: 700;
  letter-spacing: 0.08em;
  text-transform: uppercase;
}
.new-gold button :global(svg) { width: 0.8rem; opacity: 0.7; }

.drawers { display: grid; gap: 0.4rem; margin-top: 0.55rem; }
.drawer { display: flex; flex-wrap: wrap; align-items: center; gap: 0.22rem; }
.drawer .eyebrow { margin-right: 0.2rem; font-size: 0.62rem; letter-spacing: 0.08em; }

.punch {
  display: inline-flex;
  align-items: baseline;
  gap: 0.15rem;
  width: auto;
  padding: 0.12rem 0.4rem;
  border: 1px solid var(--line);
  border-radius: 4px;
  background: var(--tray);
  font-size: 0.95rem;
  line-height: 1.3;
}
.punch sub { position: static; color: var(--faint); font-size: 0.6rem; }
.punch:hover { border-color: var(--bright); }
.punch[aria-disabled="true"] { border-color: transparent; opacity: 0.35; cursor: not-allowed; }

@media (pointer: coarse), (max-width: 44rem) {
  .drawer { gap: 0.3rem; }
  .punch { padding: 0.35rem 0.5rem; }
}
