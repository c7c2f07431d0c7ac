section {
  display: grid;
  flex: none;
  gap: 0.6rem;
  padding: 0.9rem 1rem;
  border-radius: 12px;
  background: var(--paper);
  color: var(--ink);
}

h2 {
  display: flex;
  flex-wrap: wrap;
  align-items: baseline;
  justify-content: space-between;
  gap: 0 1rem;
  margin: 0;
  outline: none;
  font: 700 1.3rem/1.25 var(--font-heading);
}

small { color: var(--faint-ink); font: italic 400 1rem var(--font-heading); letter-spacing: 0 }
p, li { margin: 0; font: 1rem/1.25 var(--font-heading) }

.report { box-shadow: inset 0 0 0 3px var(--gold) }
.judgment { font-size: 1.15rem; font-style: italic }
ol { display: grid; gap: 0.5rem; margin: 0; padding: 0; list-style: none }
ol li { display: flex; align-items: center; gap: 0.6rem }
.solution { display: flex; flex-wrap: wrap; gap: 3px; margin-top: 0.25rem }

.words {
  display: grid;
  grid-template-columns: repeat(9, minmax(0, 1fr));
  gap: 0.35rem 0.4rem;
  margin: 0;
  padding: 0;
  list-style: none;
}

.words.long { grid-template-columns: repeat(auto-fill, minmax(max(3.6rem, 9%), 1fr)) }

.words li {
  display: grid;
  grid-template-rows: auto auto minmax(1rem, 1fr);
  gap: 0.15rem;
  text-align: center;
}

.words :global(.pictogram) { justify-self: center }
.noted { align-self: start; color: var(--wrong); font: 700 0.75rem/1rem var(--font-sans) }
.noted.right { color: var(--right) }

.primer {
  display: grid;
  gap: 0.2rem;
  margin: 0;
  padding: 0.6rem 0 0 1.2rem;
  border-top: 1px solid var(--rule);
}

@media (max-width: 40rem) {
  .words, .words.long { grid-template-columns: repeat(5, minmax(0, 1fr)) }
}
