@import "stet/look";

@palette { color: #e8be5e; gray: warm }

:root {
  --font-heading: "Iowan Old Style", "Palatino Linotype", Palatino, Georgia, "Liberation Serif", serif;
  --ink: #2a2119;
  --faint-ink: #6b5c46;
  --paper: #fbf4e4;
  --rule: #dccba3;
  --gold: #e8be5e;
  --tea: #7a3f16;
  --night: #12292a;
  --mist: #a9c4bf;
  --right: #27693f;
  --wrong: #ab3229;
}

html, body { background: var(--night) }

.guesses [role="listbox"] { background: var(--paper) }

/* The look's ordinary button is gray, which is muddy on cream paper. */
.light button:not([class]), .light button[class=""] {
  border: 1px solid var(--faint-ink);
  background: #fffdf7;
}
