header { display: flex; flex-wrap: wrap; align-items: center; justify-content: space-between; gap: 0.5rem 0.9rem; margin-bottom: 0.75rem }
h1 { margin: 0 auto 0 0; font-size: 1.55rem; font-style: italic; color: var(--primary-text) }
nav, .more { display: flex; align-items: center; gap: 0.4rem }

.lesson {
  position: relative;
  display: grid;
  place-items: center;
  width: 2.1rem;
  height: 2.1rem;
  padding: 0;
  border: 2px solid var(--dye);
  border-radius: 50%;
  background: var(--paper);
  color: var(--foreground);
  font-weight: 700;
  text-decoration: none;
}

.lesson[aria-current] { background: var(--dye); color: #1b1420; box-shadow: 0 0 0 2px var(--foreground) }

.tick {
  position: absolute;
  inset: -0.4rem -0.4rem auto auto;
  display: grid;
  padding: 2px;
  border-radius: 50%;
  background: #1d6b4c;
  color: #fff;
  font-size: 0.65rem;
}

@media (max-width: 62rem) {
  nav > span { display: none }
}

@media (max-width: 54rem) {
  h1 { flex-basis: 100% }
}

@media (max-width: 30rem) {
  h1 { font-size: 1.25rem }
  .more, .more button { flex: 1 1 auto }
  nav { flex-basis: 100%; justify-content: space-between; gap: 0 }
}
