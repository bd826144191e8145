/* The form hangs from the top and keeps room for a long motto, so that the punches stay put. */
:global(dialog.founding) { max-height: 92dvh; margin-top: 4dvh; }
:global(dialog:has(+ .founding)) { opacity: 0; }

form { display: grid; gap: 1rem; max-width: none; }

.motto { display: grid; grid-template-columns: 8.5rem minmax(0, 1fr); gap: 0.4rem 1.1rem; align-content: start; }
.motto > :global(.small-ring) { grid-row: span 2; }

.words {
  display: flex;
  flex-wrap: wrap;
  align-content: start;
  align-self: end;
  min-height: 2rem;
  border-radius: 3px;
  outline: none;
  background: linear-gradient(#fff6, #fff0 40%, #3a200040) 0 0 / 100% 2rem, var(--gold);
}
.words button {
  display: flex;
  align-items: center;
  gap: 0.1rem;
  width: auto;
  height: 2rem;
  padding: 0 0.25rem 0 0.4rem;
  border-radius: 0;
  border-right: 1px solid #3a200055;
  color: #2e1a04;
  font-size: 0.8rem;
  font-weight: 700;
  letter-spacing: 0.04em;
  text-transform: uppercase;
}
.words button:focus-visible { outline: 2px solid #2e1a04; outline-offset: -4px; }
.words button :global(svg) { width: 0.7rem; opacity: 0.7; }
.words .stray { background: #96301c; color: #fff; }
.words .stray:focus-visible { outline-color: #fff; }

.sentence { margin: 0; line-height: 1.6rem; }
.sentence i { color: var(--bright); font-size: 1.2rem; }
.sentence.faulty { color: var(--ill); }
.width { margin: 0; }

@media (max-width: 44rem) {
  .motto { grid-template-columns: minmax(0, 1fr); }
  .motto > :global(.small-ring) { display: none; }
  .words { min-height: 4rem; }
  .sentence { min-height: 2.8rem; line-height: 1.4rem; }
  .sentence i { font-size: 1.1rem; }
}
