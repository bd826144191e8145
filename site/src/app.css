.shop { max-width: 84rem; margin-inline: auto; padding: 1rem 1.4rem 4rem; background: none; color: var(--ivory); }

.masthead { display: flex; flex-wrap: wrap; align-items: center; justify-content: space-between; gap: 0.4rem 1rem; }
.masthead h1 { margin: 0; color: var(--bright); font-size: 1.8rem; font-weight: 400; letter-spacing: 0; }
.masthead p { margin: 0; color: var(--faint); font-size: 0.95rem; }

.alert { margin: 0.7rem 0 0; }

main { outline: none; }

@media (max-width: 44rem) {
  .shop { padding: 0.8rem 0.8rem 6rem; }
  .masthead h1 { font-size: 1.5rem; }
  .masthead nav { margin-left: -0.7rem; }
  .shop :global(.toasts) { --toasts-inset: auto 0.8rem 5.2rem auto; }
}
