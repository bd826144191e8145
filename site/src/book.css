.book { max-width: 56rem; margin: 2.5rem auto 0; }
#book-title { margin: 0 0 0.6rem; font-size: 1.7rem; font-weight: 400; font-style: italic; text-align: center; }

.entry { display: grid; grid-template-columns: 10.5rem minmax(0, 1fr); gap: 1.6rem; align-items: start; padding: 1.4rem 0; }
.entry + .entry { border-top: 1px solid var(--line); }
.entry:first-of-type { align-items: center; }
.small-ring { width: 100%; filter: drop-shadow(0 2px 2px #3a200055); }

p { margin: 0.3rem 0 0; line-height: 1.42; }
.resizing { margin-top: 0.8rem; color: var(--faint); }
blockquote { margin: 0.5rem 0 0.7rem; padding: 0; border: 0; color: var(--bright); font-size: 1.35rem; font-style: italic; line-height: 1.25; }

.passage { --tone: var(--ill); display: grid; grid-template-columns: 2.2rem 1fr; gap: 0.5rem; margin-top: 0.45rem; }
.passage.well { --tone: var(--well); }
.verdict { display: grid; align-content: start; justify-items: center; padding-top: 0.55rem; color: var(--tone); }
.verdict small { color: inherit; font-size: 0.62rem; letter-spacing: 0.08em; text-transform: uppercase; }
.outcome { color: var(--tone); }

@media (max-width: 44rem) {
  .entry { grid-template-columns: minmax(0, 1fr); gap: 0.8rem; }
  .entry .small-ring { width: 11rem; margin-inline: auto; }
}
