.telling { display: grid; grid-template-columns: minmax(0, 5fr) minmax(0, 6fr); gap: 2rem; align-items: center; }
.worn { width: 100%; max-width: 38rem; margin-inline: auto; }
section { display: grid; animation: rise 0.5s both; }
button { justify-self: end; margin-top: 1rem; }

.worn :global(.turntable) { animation: turn-over 1.6s cubic-bezier(0.2, 0.6, 0.2, 1); }
section :global(.passage) { animation: rise 0.6s calc(0.5s + var(--order) * 0.4s) both; }

@keyframes turn-over { from { rotate: 200deg; } }
@keyframes rise { from { opacity: 0; translate: 0 0.6rem; } }

@media (max-width: 52rem) {
  .telling { grid-template-columns: minmax(0, 1fr); gap: 0.5rem; }
  .worn { max-width: 26rem; }
}
