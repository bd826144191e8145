.lead { display: flex; flex-wrap: wrap; align-items: center; justify-content: space-between; gap: 0 1rem; }
.lead button { border: 1px solid var(--bright); background: none; color: var(--bright); }
.lead button:hover { background: var(--tray); }

ul { display: grid; grid-template-columns: repeat(auto-fit, minmax(min(100%, 20rem), 1fr)); gap: 1.4rem; margin: 1rem 0 0; padding: 0; outline: none; list-style: none; }
li { display: grid; grid-template-columns: 6.5rem minmax(0, 1fr); gap: 0.9rem; align-items: start; margin: 0; }
h3 { margin: 0; font-size: 1.1rem; }
i { display: block; color: var(--bright); line-height: 1.25; text-wrap: balance; }
.heirs { margin-bottom: 0; }

/* A founded family has up to five buttons, which fit two to a line. */
.row { gap: 0.35rem 0.3rem; }
.row > :global(.ghost) { padding-inline: 0.4rem; }
