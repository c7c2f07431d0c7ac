.tables { display: grid; gap: 0.75rem; margin-top: 0.5rem }
.tables > button { justify-self: center }

h2 {
  margin: 0;
  color: var(--mist);
  font: italic 400 1.15rem/1.3 var(--font-heading);
  letter-spacing: 0;
}

ul {
  margin: 0;
  padding: 0;
  overflow: hidden;
  border-radius: 12px;
  background: var(--paper);
  color: var(--ink);
  list-style: none;
}

li { --remove-width: 5.25rem; display: flex; margin: 0 }
li + li { border-top: 1px solid var(--rule) }

button.plain {
  display: flex;
  flex: 1;
  align-items: center;
  gap: 0.5rem;
  min-width: 0;
  min-height: 2.75rem;
  padding: 0.4rem 0.5rem 0.4rem 1rem;
  outline-offset: -3px;
  font: 1.02rem/1.25 var(--font-heading);
  text-align: start;
}

button.plain:hover { background: color-mix(in srgb, var(--gold) 25%, transparent) }

/* The row that has no "Remove" lines up with the others. */
button.plain:only-child { padding-right: calc(0.5rem + var(--remove-width)) }

.remove {
  flex: 0 0 var(--remove-width);
  height: auto;
  border-radius: 0;
  outline-offset: -3px;
  color: var(--faint-ink);
}

.name { display: flex; flex: 1; flex-wrap: wrap; align-items: baseline; gap: 0 0.6rem }
b { font-size: 1.15rem }
i { color: var(--faint-ink) }
.standing { white-space: nowrap }

@media (max-width: 40rem) {
  button.plain { display: grid; grid-template-columns: minmax(0, 1fr) auto; row-gap: 0 }
  button.plain > :global(svg) { grid-area: 1 / 2 / 3 }
}
