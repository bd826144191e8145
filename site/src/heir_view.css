.heir { display: flex; align-items: center; gap: 0.9rem; }
.heir h2 { margin: 0; font-size: 1.5rem; line-height: 1.15; }
.heir p { margin: 0; }
.kinship { color: var(--faint); font-style: italic; font-size: 0.95rem; }

.nature { margin: 0.7rem 0 0.8rem; font-size: 0.95rem; line-height: 1.35; }

ul { display: grid; gap: 0.55rem; margin: 0; padding: 0; list-style: none; }

.prospect {
  --tone: var(--ill);
  padding: 0.6rem 0.8rem;
  border: 1px solid var(--line);
  border-radius: var(--radius);
  background: color-mix(in srgb, var(--tone) 6%, transparent);
  transition: background 0.3s;
}
.prospect.well { --tone: var(--well); }
.prospect h3, .forecast { display: flex; align-items: center; gap: 0.45rem; margin: 0; }
.prospect h3 { color: var(--bright); font-size: 1.02rem; }
.offer { margin: 0.2rem 0 0.35rem; color: var(--faint); font-size: 0.9rem; line-height: 1.3; }
.forecast { color: var(--tone); font-size: 0.95rem; line-height: 1.25; }
.forecast :global(svg) { flex: none; }

.luck { display: flex; gap: 0.2em; color: var(--well); font-size: 0.85em; }
.luck span { display: flex; }
.luck .ill {
  background: linear-gradient(to bottom right, #0000 46%, currentColor 0 54%, #0000 0);
  color: var(--ill);
}

.goals { display: none; gap: 0.7rem; width: 100%; margin: 0 0 0.35rem; color: var(--faint); font-size: 0.9rem; }
.goals span { display: flex; align-items: center; gap: 0.15rem; color: var(--ill); }
.goals .well { color: var(--well); }

/* On a phone the ring comes between the heir and their prospects. */
@media (max-width: 44rem) {
  .prospects { display: contents; }
  .heir { --cameo-size: 3rem; }
  .nature { margin: 0.4rem 0 0; }
  ul { order: 1; margin-top: 0.6rem; }
  .goals { display: flex; order: -1; }
}

@media (min-width: 44.01rem) and (max-width: 66rem) {
  ul { grid-template-columns: repeat(3, 1fr); }
}
