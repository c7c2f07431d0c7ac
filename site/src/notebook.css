.binder {
  display: flex;
  flex: 1 0 auto;
  flex-direction: column;
  overflow: clip;
  border-radius: 12px;
  background: none;
  color: var(--ink);
}

.bookmarks {
  display: flex;
  padding: 0.15rem 0.25rem;
  border-bottom: 1px solid var(--rule);
  background: var(--paper);
}

.to-rail { display: none; margin-left: auto }

.notebook {
  padding: 0 0.75rem;
  overflow-y: auto;
  border-radius: 0 0 12px 12px;
  outline-offset: -2px;
  background: var(--paper);
}

#overheard { scroll-margin-top: 0.6rem }
#last-line { height: 0.75rem }

h2 {
  margin: 0.6rem 0 0.2rem;
  color: var(--faint-ink);
  font: 700 0.75rem/1.4 var(--font-sans);
  letter-spacing: 0.09em;
  text-transform: uppercase;
}

ol { margin: 0; padding: 0; list-style: none }
.hint { margin: 0.4rem 0; color: var(--faint-ink); font: italic 1rem/1.35 var(--font-heading) }

.entry {
  display: grid;
  grid-template: "speaker words words" "speaker outcome tools" / 2rem minmax(0, 1fr) auto;
  gap: 0 0.5rem;
  align-items: center;
  margin: 0 -0.75rem;
  padding: 0.4rem 0.5rem 0.1rem 0.75rem;
  border-top: 1px solid var(--rule);
}

.entry.playing { background: #ffedb8 }
.speaker { grid-area: speaker; align-self: start }

.count {
  display: grid;
  place-content: center;
  width: 1.9rem;
  height: 1.9rem;
  border: 1px solid var(--faint-ink);
  border-radius: 50%;
  font: italic 1rem var(--font-heading);
}

.outcome { grid-area: outcome; margin: 0.2rem 0; font: 0.97rem/1.2 var(--font-heading) }
.tools { grid-area: tools; display: flex; color: var(--faint-ink) }

.quotation { grid-area: words; display: flex; flex-wrap: wrap; gap: 3px }
.stumble { outline: 2px dashed var(--wrong); outline-offset: -1px }
.unheard { opacity: 0.55 }
.word { display: grid; border-radius: 6px }

.picker {
  min-height: 0;
  border: 0;
  background: none;
  box-shadow: none;
  width: auto;
  min-width: 0;
  padding: 0;
  border-radius: 6px;
}

.picker::after { content: none }

.mark {
  display: grid;
  flex: none;
  place-content: center;
  width: 1.9rem;
  height: 1.9rem;
  border-radius: 50%;
  background: var(--wrong);
  color: white;
}

.mark.right { background: var(--right) }

/* In two columns, the pages start at their least height, and grow to fit what's written if there's
   room. */
@media not (max-width: 66rem) {
  .notebook { flex: 1 0 auto; height: max(15rem, 240px); max-height: max-content }
}

/* In one column, it's the whole page that scrolls. */
@media (max-width: 66rem) {
  .bookmarks { position: sticky; top: 0; z-index: 1 }
  .bookmarks button { min-height: 2.5rem }
  .to-rail { display: inline-flex }
  #overheard { scroll-margin-top: 3.5rem }
}

/* A touch screen has larger buttons, and three have to fit. */
@media (max-width: 23rem) {
  .bookmarks button { gap: 0.25rem; padding-inline: 0.3rem }
}
