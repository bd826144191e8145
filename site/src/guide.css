ol { margin: 0.6rem 0 1rem; padding-left: 1.3rem; line-height: 1.35; }
li + li { margin-top: 0.4rem; }
strong { color: var(--bright); }

.halves { display: grid; grid-template-columns: repeat(auto-fit, minmax(min(100%, 19rem), 1fr)); gap: 0.6rem 2rem; }
h3 { margin: 0 0 0.3rem; font-size: 1.05rem; }
dl { display: block; margin: 0 0 0.5rem; }
dl div { display: grid; gap: 0.6rem; align-items: baseline; padding: 0.2rem 0; border-top: 1px solid var(--line); }
dt, dd { margin: 0; color: var(--faint); font-size: 0.95rem; font-weight: 400; line-height: 1.3; }
dt :global(svg) { margin-right: 0.35rem; }
i { color: var(--ivory); }
.examples div { grid-template-columns: 1fr 1fr; }
.glossary div { grid-template-columns: 6.8rem 1fr; }

.own { margin-top: 0.6rem; }
.own p { margin: 0.4rem 0 0; line-height: 1.35; }
