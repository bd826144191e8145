.bench {
  display: grid;
  grid-template-columns: minmax(17rem, 21rem) minmax(0, 1fr) minmax(17rem, 21.5rem);
  gap: 1.2rem;
  align-items: start;
}

.stage { position: relative; width: 100%; max-width: 40rem; margin-inline: auto; }
.turners { position: absolute; inset: auto 0 0; display: flex; justify-content: space-between; pointer-events: none; }
.turners button { color: var(--faint); pointer-events: auto; }

.tools :global(h2) { margin: 0.2rem 0 0.3rem; font-size: 1.35rem; }
.actions { display: flex; flex-wrap: wrap; gap: 0.4rem; margin: 0.8rem 0 1.3rem; }

.readings { margin: 0.3rem 0 0; padding: 0; list-style: none; }
.readings li { position: relative; padding: 0.3rem 0 0.3rem 1.1rem; color: var(--faint); line-height: 1.25; }
.readings li::before {
  content: "";
  position: absolute;
  top: 0.72rem;
  left: 0.1rem;
  width: 0.4rem;
  height: 0.4rem;
  border-radius: 50%;
  background: currentColor;
}
.readings i { display: block; text-wrap: balance; }
.readings .chosen { color: #fff; }
.readings .chosen::before { scale: 1.5; }
.readings small { display: block; color: var(--bright); }

@media (max-width: 66rem) {
  .bench { grid-template-columns: minmax(0, 1fr) 20rem; }
  .bench > :global(.prospects) { grid-column: 1 / -1; }
}

/* On a phone the forecast is off the screen while you work, so a bar keeps the gist of it in view. */
@media (max-width: 44rem) {
  .bench { grid-template-columns: minmax(0, 1fr); gap: 0.4rem; }
  .actions {
    position: fixed;
    inset: auto 0 0;
    z-index: 1;
    align-items: center;
    gap: 0;
    margin: 0;
    padding: 0.5rem 0.8rem;
    border-top: 1px solid var(--line);
    background: #142b28;
  }
  .actions button { padding-inline: 0.6rem; font-size: 0.9rem; }
  .tools h3 { margin-top: 1rem; }
}
