.lobby { container-type: inline-size; display: grid; gap: 0.75rem }

.heading, .invitation {
  display: flex;
  flex-wrap: wrap;
  align-items: center;
  justify-content: space-between;
  gap: 0.5rem 1rem;
}

h2 {
  margin: 0;
  color: var(--mist);
  font: italic 400 1.15rem/1.3 var(--font-heading);
  letter-spacing: 0;
}

p { margin: 0; font: 1.02rem/1.3 var(--font-heading) }

.invitation { padding: 0.75rem 1rem; border: 1px solid var(--gold); border-radius: 12px }
.invitation p { flex: 1 1 16rem }

/* The four meals stand one, two or four abreast, so that none is left over. */
.meals { display: grid; gap: 0.75rem }
@container (min-width: 27rem) { .meals { grid-template-columns: repeat(2, 1fr) } }
@container (min-width: 49rem) { .meals { grid-template-columns: repeat(4, minmax(0, 1fr)) } }

.meal {
  display: grid;
  grid-template-rows: auto 1fr auto;
  gap: 0.6rem;
  padding: 1rem 0.75rem;
  border-radius: 12px;
  background: var(--paper);
  color: var(--ink);
}

.meal button { padding-inline: 0.25rem; white-space: normal }

h3 { margin: 0; font: 700 1.4rem/1.2 var(--font-heading) }
small { display: block; color: var(--faint-ink); font: italic 400 1rem var(--font-heading) }
