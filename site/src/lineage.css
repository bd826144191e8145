.lineage {
  --cameo-size: 2rem;
  display: grid;
  grid-template-columns: minmax(0, 1fr) 13.5rem;
  align-items: center;
  margin: 0.7rem 0 1.2rem;
  padding: 0.35rem 0;
  border-block: 1px solid var(--line);
}
button { justify-self: end; color: var(--faint); }

ol { display: grid; grid-template-columns: repeat(6, 1fr); margin: 0; padding: 0; list-style: none; }
li { display: flex; align-items: center; gap: 0.5rem; min-height: 2.9rem; margin: 0; line-height: 1.15; }
li.future { color: var(--faint); }
li.future :global(.cameo) { opacity: 0.45; }
li[aria-current] .name { color: var(--bright); font-weight: 700; }
.label { display: grid; }
small { color: var(--faint); font-size: 0.74rem; line-height: 1.15; }

@media (max-width: 76rem) {
  .lineage { grid-template-columns: 1fr; }
}

@media (max-width: 66rem) {
  .lineage { grid-template-columns: minmax(0, 1fr); margin: 0.2rem 0 0.7rem; }
  ol { grid-template-columns: repeat(6, minmax(max-content, 1fr)); gap: 1rem; overflow-x: auto; }
}
