.uncopied { order: 1; flex-basis: 100%; gap: 0; min-width: 0; }
.uncopied input { width: 100%; background: var(--tray); color: inherit; }

.unreadable { display: flex; align-items: center; justify-content: space-between; gap: 0.6rem; margin: 0.7rem 0 0; }
.unreadable p { margin: 0; }
.unreadable button { flex: none; }

:global(dialog.invitation) { width: min(30rem, 100vw - 1.5rem); max-width: none; text-align: center; }
:global(.invitation > .small-ring) { display: block; width: 13rem; margin: 0.4rem auto; }
h2 { margin: 0.2rem 0 0; color: var(--bright); font-size: 1.5rem; font-weight: 400; }
i { display: block; color: var(--bright); font-size: 1.25rem; line-height: 1.25; text-wrap: balance; }
ol { --cameo-size: 2rem; display: grid; grid-template-columns: repeat(6, minmax(0, 1fr)); gap: 0.5rem 0.2rem; margin: 0.8rem 0 1.1rem; padding: 0; list-style: none; }
li { display: grid; align-content: start; justify-items: center; margin: 0; color: var(--faint); font-size: 0.85rem; }
.row { justify-content: center; }

@media (max-width: 30rem) {
  ol { grid-template-columns: repeat(3, minmax(0, 1fr)); }
}
