.names { display: grid; grid-template-columns: repeat(4, minmax(0, 1fr)); gap: 0.5rem 0.7rem; }
input { width: 100%; background: var(--tray); }

footer { display: flex; flex-wrap: nowrap; align-items: center; justify-content: space-between; gap: 1rem; }
footer button { flex: none; }
.objections { margin: 0; }

@media (max-width: 44rem) {
  .names { grid-template-columns: repeat(2, minmax(0, 1fr)); }
}
