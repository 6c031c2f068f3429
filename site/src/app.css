.page { max-width: 90rem; margin: auto; padding: 0.75rem 1.5rem 1rem }

.masthead {
  display: flex;
  flex-wrap: wrap;
  align-items: center;
  justify-content: space-between;
  gap: 0.5rem 1.5rem;
  margin-bottom: 0.75rem;
}

h1 { margin: 0; font-size: 1.45rem; font-style: italic; color: var(--primary-text) }

/* The mat is as large as it can be while all of it stays in the window. */
.bench {
  display: grid;
  grid-template-columns: minmax(0, max(28rem, (100dvh - 10.5rem) * 720 / 610)) minmax(25rem, 1fr);
  grid-template-rows: auto 1fr;
  gap: 0.9rem 1.75rem;
  align-items: start;
}

.mat { grid-area: 1 / 1 / span 2; overflow: hidden; border-radius: 1rem; box-shadow: 0 6px 24px #2a102033 }
.beside { display: grid; gap: 0.9rem }

@media (max-width: 54rem) {
  .page { padding: 0.6rem 0.75rem 1.5rem }
  h1 { font-size: 1.15rem }
  .bench { grid-template: none / minmax(0, 40rem); justify-content: center; gap: 0.75rem }
  .mat { grid-area: auto; margin-inline: -0.5rem }
}
