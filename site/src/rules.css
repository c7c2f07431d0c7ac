.rules { display: grid; gap: 0.9rem; font: 1.1rem/1.4 var(--font-heading) }
h2 { margin: 0; outline: none; font: italic 400 1.9rem/1.15 var(--font-heading) }
p, li { margin: 0 }

ol {
  display: grid;
  gap: 0.7rem;
  margin: 0;
  padding: 0.9rem 0 0.9rem 1.4rem;
  border-block: 1px solid var(--rule);
}

li::marker { color: var(--faint-ink); font-style: italic }

@media (max-width: 40rem) {
  .rules { gap: 0.6rem; font-size: 1rem; line-height: 1.3 }
  h2 { font-size: 1.5rem }
}
