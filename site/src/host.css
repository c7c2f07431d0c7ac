.host {
  display: grid;
  flex: none;
  gap: 0.45rem;
  padding: 0.7rem 0.75rem;
  border-radius: 12px;
  background: var(--paper);
  box-shadow: inset 0 0 0 3px var(--gold);
  color: var(--ink);
}

.heading { display: flex; align-items: center; gap: 0.6rem }
.heading > :is(div, h2, p) { flex: 1 }
h2 { margin: 0; outline: none; font: 700 1.2rem/1.2 var(--font-heading) }
p { margin: 0 }
.aside { color: var(--faint-ink); font: italic 0.97rem/1.25 var(--font-heading) }

/* The candles close up when there's little room. */
.candles {
  display: grid;
  grid-auto-columns: minmax(0.6rem, 1.05rem);
  grid-auto-flow: column;
  align-items: end;
  height: 1.8rem;
}

.candle {
  position: relative;
  width: 0.5rem;
  height: 0.3rem;
  border: 1px solid var(--faint-ink);
  border-radius: 2px;
  background: #fffdf7;
  transition: height 0.6s;
}

.candle.lit { height: 1rem }

.candle.lit::before {
  content: "";
  position: absolute;
  bottom: calc(100% + 3px);
  left: -1px;
  width: 0.5rem;
  height: 0.5rem;
  border-radius: 0 50% 50%;
  background: #ee9a22;
  rotate: 45deg;
}

.wish, .verdict { align-content: center; min-height: 2.6rem; font: 1.05rem/1.2 var(--font-heading) }
.verdict b { color: var(--wrong) }
.verdict.right b { color: var(--right) }
