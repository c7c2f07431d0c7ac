.composer { display: grid; gap: 0.9rem }

.rail { display: flex; flex-wrap: wrap; align-items: center; gap: 0.5rem; min-height: 5rem; padding: 0.5rem 0.75rem; border-radius: 12px; background: #0b1c1d; box-shadow: inset 0 0 0 1px #2e5250 }
.prompt { flex: 1; margin: 0; color: var(--mist); font: italic 1.05rem var(--font-heading) }
.sentence { flex: 1 1 14rem; gap: 0.3rem }
.sentence :global(li) { display: flex; flex-direction: column-reverse; align-items: stretch; gap: 0; padding: 0; border: 0; background: none }
.sentence :global(li > button:first-child) { width: auto; min-width: 0; height: 1.35rem; min-height: 0; margin: 0.2rem 0 -0.4rem; padding-block: 0; background: radial-gradient(circle, var(--mist) 1.5px, transparent 2px) center / 7px 100% repeat-x content-box; padding-inline: calc(50% - 10.5px) }
.strung :global(.glossed) { min-width: 3.7rem; height: 2.8rem; border-radius: 8px; box-shadow: 0 3px 0 #b9a374 }
.strung :global(.syllable) { font-size: 1.25rem }
.actions { display: flex; gap: 0.25rem; margin-left: auto }

.rack { display: grid; grid-template-columns: repeat(auto-fill, minmax(4.9rem, 1fr)); gap: 0.6rem 0.5rem; margin: 0; padding: 0; list-style: none }
.rack li { display: grid; margin: 0 }

.tile { display: grid; place-content: center; min-height: 2.9rem; border-radius: 8px; background: var(--paper); box-shadow: 0 3px 0 #b9a374; color: var(--ink); font: 700 1.3rem/1.1 var(--font-heading); text-align: center }
.tile:hover:enabled { background: #ffe9ad }
.tile:disabled { opacity: 0.55 }

.guess { padding: 0; border: 0; background: none; box-shadow: none; white-space: nowrap; --pictogram-size: 1.15rem; display: flex; align-items: center; justify-content: center; gap: 0.25rem; width: auto; min-width: 0; height: 1.9rem; margin-top: 0.25rem; border-radius: 6px; color: var(--mist); font-size: 0.8rem }
.guess::after { content: none }
.guess:hover { background: #24494a }
.guess.noted { color: var(--paper) }
