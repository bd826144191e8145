.bench {
  display: grid;
  grid-template-columns: minmax(17rem, 21rem) minmax(0, 1fr) minmax(17rem, 21.5rem);
  gap: 1.2rem;
  align-items: start;
}

.stage { position: relative; width: 100%; max-width: 40rem; margin-inline: auto; }
.turners { position: absolute; inset: auto 0 0; display: flex; justify-content: space-between; pointer-events: none; }
.turners button { color: var(--faint); pointer-events: auto; }

.tools :global(h2) { margin: 0.2rem 0 0.3rem; font-size: 1.35rem; }
.actions { display: flex; flex-wrap: wrap; gap: 0.4rem; margin: 0.8rem 0 1.3rem; }

.readings { margin: 0.3rem 0 0; padding: 0; list-style: none; }
.readings li { position: relative; padding: 0.3rem 0 0.3rem 1.1rem; color: var(--faint); line-height: 1.25; }
.readings li::before {
  content: "";
  position: absolute;
  top: 0.72rem;
  left: 0.1rem;
  width: 0.4rem;
  height: 0.4rem;
  border-radius: 50%;
  background: currentColor;
}
.readings .chosen { color: #fff; }
.readings .chosen::before { scale: 1.5; }
.readings small { display: block; color: var(--bright); }
