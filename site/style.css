@import "stet/look";

@palette { color: #e8be5e; gray: warm }

:root {
  --font-heading: "Iowan Old Style", "Palatino Linotype", Palatino, Georgia, "Liberation Serif", serif;
  --ink: #2a2119;
  --faint-ink: #6b5c46;
  --paper: #fbf4e4;
  --rule: #dccba3;
  --gold: #e8be5e;
  --tea: #7a3f16;
  --night: #12292a;
  --mist: #a9c4bf;
  --right: #27693f;
  --wrong: #ab3229;

  /* The page is no wider than lets the picture, the rail and the rack share the window's height. */
  --page-width: clamp(70rem, (100dvh - 25.5rem) * 2.34 + 31rem, 100rem);
  --aside-width: 27rem;
  --gutter: 1.25rem;
}

html, body { background: var(--night) }

.guesses [role="listbox"] { background: var(--paper) }

/* In two columns, a picker that's opened from the notebook stands to the left of it. A menu can
   only be placed by its button, so this overrides the position that it gives itself. */
@media not (max-width: 66rem) {
  .guesses.beside-notebook {
    left: auto !important;
    right: calc(max(0px, 100% - var(--page-width)) / 2 + var(--aside-width) + 1.5 * var(--gutter)) !important;
  }
}

/* The look's ordinary button is gray, which is muddy on cream paper. */
.light button:not([class]), .light button[class=""] {
  border: 1px solid var(--faint-ink);
  background: #fffdf7;
}
