.page {
  max-width: var(--page-width);
  min-height: 100dvh;
  margin: 0 auto;
  padding: 0 var(--gutter) var(--gutter);
  background: none;
}

header { display: flex; align-items: center; gap: 0.5rem; min-height: 3.5rem }
h1 { flex: 1; margin: 0; color: var(--gold); font: italic 400 1.6rem/1.1 var(--font-heading) }
nav { display: flex }

main {
  display: grid;
  grid-template-columns: minmax(0, 1fr) var(--aside-width);
  gap: var(--gutter);
  align-items: start;
}

.dining-room { display: grid; gap: 0.9rem }

/* The notebook takes what's left of this height. If that's too little, the column grows. */
aside {
  display: flex;
  flex-direction: column;
  gap: 0.9rem;
  min-height: max(100dvh - 4.75rem, 38rem);
}

/* It only stays in sight when it's sure to fit, or else "Latest" couldn't scroll to its foot. */
@media (min-height: 38.5rem) {
  aside:not(:has(:global(.report))) { position: sticky; top: 0.5rem }
}

.sheet {
  padding: 1.5rem;
  overflow-y: auto;
  border-radius: 12px;
  background: var(--paper);
  color: var(--ink);
}

dialog.sheet { width: 40rem; max-width: calc(100vw - 1.5rem) }
.tonight { margin: 0.9rem 0; font: 1.1rem/1.4 var(--font-heading) }

/* In one column, the host's card comes straight after the picture. */
@media (max-width: 66rem) {
  .page { max-width: 48rem; padding-inline: 0.6rem }
  main { grid-template-columns: minmax(0, 1fr); gap: 0.6rem }
  .dining-room, aside { display: contents }
  .dining-room > :global(:first-child) { order: -2 }
  aside > :global(:first-child) { order: -1 }
}

@media (max-width: 40rem) {
  h1 { font-size: 1.2rem }
  nav button { padding-inline: 0.55rem }
  .sheet { padding: 1rem }
}
