.chart-editor { display: grid; gap: 2px; user-select: none }
[role="row"] { display: grid; grid-template-columns: repeat(10, minmax(0, 1fr)); gap: 2px }

button {
  display: grid;
  place-items: center;
  width: 100%;
  min-width: 0;
  height: 1.75rem;
  min-height: 0;
  padding: 0;
  border: 1px solid var(--rule);
  border-radius: 1rem;
  font-size: 0.8rem;
  line-height: 1;
  cursor: pointer;
  /* Two quick taps are two presses, and not a zoom. */
  touch-action: manipulation;
}

/* These are the squares. */
button[aria-pressed] {
  border-color: transparent;
  border-radius: 3px;
  background: color-mix(in oklab, var(--dye) 55%, #fff);
  color: #241c28;
}

button:hover { border-color: var(--primary-text) }
button:focus-visible { position: relative; outline-offset: 0 }

@media (pointer: coarse) {
  button { height: 2rem }
}
