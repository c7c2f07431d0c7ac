.kind-unknown { --tint: #fffdf7 }
.kind-verb { --tint: #f8cdbb }
.kind-vessel { --tint: #cfe3f0 }
.kind-color { --tint: #e6d5f0 }
.kind-fullness { --tint: #c9e8e0 }
.kind-guest { --tint: #d3e8c4 }
.kind-ending { --tint: #f7dd90 }

.glossed {
  display: grid;
  place-content: center;
  min-width: 2.3rem;
  height: 2.2rem;
  padding: 0 0.2rem;
  border: 1px solid #b9a374;
  border-radius: 6px;
  background: var(--tint);
  color: var(--ink);
  text-align: center;
  white-space: nowrap;
}

.spotlit { border-color: var(--ink); box-shadow: inset 0 0 0 1px var(--ink) }
.syllable { font: 700 1rem/1 var(--font-heading) }
.gloss { font: 400 0.68rem/1.15 var(--font-sans) }

.pictogram {
  display: grid;
  place-items: center;
  width: var(--pictogram-size, 1.75rem);
  height: var(--pictogram-size, 1.75rem);
}

.pictogram :global(svg) {
  width: var(--pictogram-size, 1.75rem);
  height: var(--pictogram-size, 1.75rem);
}

.choices {
  display: grid;
  grid-template-columns: repeat(12, minmax(0, 1fr));
  gap: 4px;
  width: 16rem;
  padding: 0.25rem;
}

.question {
  grid-column: 1 / -1;
  margin: 0 0 0.15rem;
  color: var(--ink);
  font: 1.05rem var(--font-heading);
  text-align: center;
}

/* Each kind of word gets a row, and twelve columns divide evenly by three and by four. */
.choice {
  display: grid;
  grid-column: span 4;
  justify-content: center;
  justify-items: center;
  gap: 0.1rem;
  min-width: 0;
  padding: 0.3rem 0;
  background: var(--tint);
  color: var(--ink);
  font-size: 0.8rem;
}

.choice.kind-guest { grid-column: span 3 }
.choice.taken { opacity: 0.5 }
.choice:focus { opacity: 1; outline: 2px solid var(--ink); outline-offset: -2px }
.choice[aria-selected="true"] { box-shadow: inset 0 0 0 2px var(--right); font-weight: 700 }
.choice::before, .choice::after { content: none }
.choice > :global(svg) { width: 1.75rem; height: 1.75rem }
