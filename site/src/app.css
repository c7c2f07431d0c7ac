.page { max-width: 84rem; min-height: 100dvh; margin: 0 auto; padding: 0 1.25rem 1.25rem; background: none }

header { display: flex; align-items: center; gap: 0.25rem 1rem; min-height: 3.5rem }
h1 { flex: 1; margin: 0; color: var(--gold); font: italic 400 1.6rem/1.1 var(--font-heading) }

main { display: grid; grid-template-columns: minmax(0, 1fr) 27rem; gap: 1.25rem; align-items: start }
.dining-room { display: grid; gap: 0.9rem }
aside { display: flex; flex-direction: column; gap: 0.9rem; max-height: calc(100dvh - 4.75rem) }
nav { display: flex; color: var(--mist) }

.sheet { padding: 1.5rem; overflow-y: auto; border-radius: 12px; background: var(--paper); color: var(--ink) }
.tonight { margin: 0.9rem 0; font: 1.1rem/1.4 var(--font-heading) }
