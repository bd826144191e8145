/* The form hangs from the top, so that the fields stay put when it has more to say. */
:global(dialog.correcting) { max-height: 92dvh; margin-top: 4dvh; }
:global(dialog:has(+ .correcting)) { opacity: 0; }

form { display: grid; gap: 1rem; max-width: none; }
.how { margin: 0; }
