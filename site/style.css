@import "stet/look";

@palette { color: #d9ab45; gray: warm }

/* The shop is always lit the same way: gold on green velvet, with a book of cream paper below. */
:root {
  color-scheme: dark;
  --font-heading: "Iowan Old Style", "Palatino Linotype", Palatino, Georgia, "Liberation Serif", serif;
  --font-sans: var(--font-heading);
  --font-size: 17px;
  --radius: 8px;

  --velvet: #0d1f1d;
  --tray: #ffffff0b;
  --line: #e9d9ae26;
  --ivory: #f4ead2;
  --faint: #b4b8a4;
  --bright: #f0cd7a;
  --well: #93dcae;
  --ill: #f5a08c;
}

body { background: var(--velvet); color: var(--ivory); }

/* Each generation's gold is a different alloy, so the ring shows its history. */
.gold-0 { --gold: #e3b344; }
.gold-1 { --gold: #eba386; }
.gold-2 { --gold: #e9a48e; }
.gold-3 { --gold: #b9c67e; }
.gold-4 { --gold: #c5cb86; }
.gold-5 { --gold: #e58d52; }
.gold-6 { --gold: #d8dad6; }
