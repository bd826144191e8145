.ending { display: grid; grid-template-columns: minmax(0, 1fr) minmax(0, 1fr); gap: 2rem; align-items: center; }
figure { width: 100%; max-width: 34rem; margin: 0 auto; }
figure svg { display: block; width: 100%; }
figcaption { margin-top: 0.5rem; color: var(--faint); font-size: 0.9rem; text-align: center; }

.hoop { animation: settle 1.4s calc(var(--order) * 0.18s) cubic-bezier(0.2, 0.6, 0.2, 1) backwards; }
.metal { fill: var(--gold); }
.light { fill: url(#wall-light); stroke: #0d1f1d55; }
text { text-anchor: middle; }
.hoop text { fill: #2e1a04; font-weight: 700; }
.meridian { stroke: #fff; stroke-width: 2; }
.score { fill: var(--bright); font-size: 42px; }
.score-note { fill: var(--faint); font-size: 20px; font-style: italic; }

h2 { margin: 0; font-size: 1.6rem; font-weight: 400; }
ol { margin: 0.8rem 0; padding: 0; list-style: none; }
li { display: grid; grid-template-columns: 8.5rem 1fr; gap: 0.5rem; align-items: baseline; margin: 0; padding: 0.35rem 0; border-top: 1px solid var(--line); }
i { color: var(--bright); font-size: 1.1rem; line-height: 1.25; }
.epilogue { margin: 0 0 1rem; }
.quiet { border: 1px solid #3a200055; background: none; color: inherit; }

@keyframes settle { from { opacity: 0; rotate: 90deg; } }

@media (max-width: 52rem) {
  .ending { grid-template-columns: minmax(0, 1fr); }
  li { grid-template-columns: 1fr; gap: 0; }
}
