figure { margin: 0; overflow: hidden; border-radius: 12px; background: var(--paper) }

figcaption {
  display: flex;
  align-items: center;
  justify-content: center;
  gap: 0.75rem;
  min-height: 2.75rem;
  margin: 0;
  padding: 0.25rem 1rem;
  background: none;
  color: var(--ink);
}

p { margin: 0; font: 1.1rem/1.25 var(--font-heading); text-align: center }
q { font-weight: 700 }

@media (max-width: 40rem) {
  figcaption { min-height: 3rem; padding-inline: 0.5rem }
  p { font-size: 0.97rem }
}
