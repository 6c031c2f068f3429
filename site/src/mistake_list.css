.mistakes { grid-column: 1 / -1; display: grid; gap: 0.5rem; justify-items: start }
.mistakes > :not(button) { width: 100%; margin: 0 }

.mistake {
  display: grid;
  grid-template-columns: 7.5rem 1fr 1fr auto;
  gap: 0.4rem 1rem;
  align-items: center;
  padding: 0.3rem 0.5rem 0.6rem 0.75rem;
  border: 1px solid var(--rule);
  border-radius: var(--radius);
}

legend { margin: 0; padding-inline: 0.3rem }
label { min-width: 0; margin: 0 }

@media (max-width: 42rem) {
  .mistake { grid-template-columns: 1fr auto }
  .distance { grid-column: 1 / -1 }
  .remove { grid-area: 1 / 2; align-self: end }
}
