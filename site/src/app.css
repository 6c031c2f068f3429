.page { max-width: 90rem; margin: auto; padding: 0.75rem 1.5rem 1rem }

/* The mat is as large as it can be while all of it stays in the window. */
.bench {
  display: grid;
  grid-template-columns: minmax(0, max(28rem, (100dvh - 9.5rem) * 720 / 610)) minmax(25rem, 1fr);
  grid-template-rows: auto 1fr;
  gap: 0.9rem 1.75rem;
  align-items: start;
}

.mat {
  grid-area: 1 / 1 / span 2;
  position: sticky;
  top: 0.75rem;
  overflow: hidden;
  border-radius: 1rem;
  box-shadow: 0 6px 24px #2a102033;
}

.beside { display: grid; gap: 0.9rem; outline: none }

@media (max-width: 54rem) {
  .page { max-width: 40rem; padding: 0.6rem 0.75rem 1.5rem }
  .bench { grid-template: none / minmax(0, 1fr); gap: 0.75rem }
  .mat { grid-area: auto; position: static; margin-inline: -0.5rem }
}
