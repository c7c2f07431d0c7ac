.composer { display: grid; grid-template-columns: minmax(0, 1fr); gap: 0.9rem }

/* The rail never grows, so the rack doesn't move from under a finger. */
.rail {
  display: flex;
  flex-wrap: wrap;
  align-items: center;
  gap: 0.5rem;
  min-height: 5rem;
  padding: 0.5rem 0.75rem;
  border-radius: 12px;
  background: #0b1c1d;
  box-shadow: inset 0 0 0 1px #2e5250;
}

.prompt { flex: 1; margin: 0; color: var(--mist); font: italic 1.05rem var(--font-heading) }
.sentence { flex: 1 1 14rem; flex-wrap: nowrap; gap: 0.2rem; min-width: 0 }

.sentence :global(li) {
  display: flex;
  flex: 0 1 3.8rem;
  min-width: 0;
  flex-direction: column-reverse;
  align-items: stretch;
  gap: 0;
  padding: 0;
  border: 0;
  background: none;
}

.sentence :global(li > button:first-child) {
  width: auto;
  min-width: 0;
  height: 1.35rem;
  min-height: 0;
  margin: 0.2rem 0 -0.4rem;
  padding-block: 0;
  background: radial-gradient(circle, var(--mist) 1.5px, transparent 2px) center / 7px 100% repeat-x content-box;
  padding-inline: calc(50% - 10.5px);
}

.strung { display: block; width: 100%; min-width: 0 }

.strung :global(.glossed) {
  min-width: 0;
  height: 2.8rem;
  border-radius: 8px;
  box-shadow: 0 3px 0 #b9a374;
}

.strung :global(.syllable) { font-size: 1.25rem }
.gap { display: block; height: 2.8rem; border: 2px dashed var(--gold); border-radius: 8px }
.to-notebook { display: none }
.actions { display: flex; gap: 0.25rem; margin-left: auto }

.rack {
  display: grid;
  grid-template-columns: repeat(9, minmax(0, 1fr));
  gap: 0.6rem 0.5rem;
  margin: 0;
  padding: 0;
  list-style: none;
}

/* A feast's twenty tiles make two rows of ten, if there's room. */
.rack.long { grid-template-columns: repeat(auto-fill, minmax(max(4.1rem, 9%), 1fr)) }

.rack li { container-type: inline-size; display: grid; margin: 0 }

.tile {
  display: grid;
  place-content: center;
  min-height: 2.9rem;
  border-radius: 8px;
  background: var(--paper);
  box-shadow: 0 3px 0 #b9a374;
  color: var(--ink);
  font: 700 1.3rem/1.1 var(--font-heading);
  text-align: center;
}

.tile:hover:enabled { background: #ffe9ad }
.tile:disabled { opacity: 0.55 }

.guess {
  padding: 0;
  border: 0;
  background: none;
  box-shadow: none;
  white-space: nowrap;
  --pictogram-size: 1.15rem;
  display: flex;
  align-items: center;
  justify-content: center;
  gap: 0.25rem;
  width: auto;
  min-width: 0;
  height: 1.9rem;
  margin-top: 0.25rem;
  border-radius: 6px;
  color: var(--mist);
  font-size: 0.8rem;
}

.guess::after { content: none }
.guess:hover { background: #24494a }
.guess.noted { color: var(--paper) }

/* A long guess has to fit under a narrow tile. */
@container (max-width: 4rem) {
  .guess { --pictogram-size: 1rem; gap: 0.1rem; font-size: 0.72rem }
}

/* In one column, the notebook is out of sight. Its button shares a line with the others. */
@media (max-width: 66rem) {
  .to-notebook { display: inline-flex }
  .prompt, .sentence { flex-basis: 100%; height: 4.1rem }
  .prompt { align-content: center; text-align: center }
}

@media (max-width: 40rem) {
  .rail { gap: 0.1rem; padding: 0.4rem }
  .strung :global(.syllable) { font-size: 0.95rem }
  .strung :global(.gloss) { font-size: 0.6rem }
  .rack, .rack.long { grid-template-columns: repeat(5, minmax(0, 1fr)); gap: 0.2rem 0.35rem }
}
