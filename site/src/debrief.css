.debrief {
  display: grid;
  gap: 0.7rem;
  padding: 0.9rem 1rem;
  border: 1px solid var(--rule);
  border-radius: var(--radius);
  background: var(--paper);
}

.debrief > * { margin: 0 }
h3 { display: flex; align-items: center; gap: 0.45rem; color: var(--primary-text); font-size: 1.35rem; outline: none }
.passed h3 { color: light-dark(#1d6b4c, #7fd8b0) }

.charts { display: grid; grid-template-columns: repeat(2, minmax(0, 13rem)); gap: 0.75rem }
figure { margin: 0 }
figcaption { margin: 0 0 0.15rem }
figcaption, dt { color: var(--muted-foreground); font-size: 0.78rem }

.figures { display: grid; grid-template-columns: repeat(3, auto); gap: 0.5rem }
dd { margin: 0; font-size: 1.35rem; font-weight: 700; line-height: 1.2 }
dd small { font-size: 0.8rem; font-weight: 400 }

.findings { display: grid; gap: 0.35rem; padding: 0; list-style: none }
.findings b { display: block }
li, .tip { margin: 0; padding: 0.4rem 0.65rem; border-radius: 6px; line-height: 1.35 }
li { background: light-dark(#fcf0d2, #43381d) }
li.fault { background: light-dark(#fbe4e4, #4a232c) }
.tip { background: light-dark(#e3f3e8, #1f3d31) }

/* The way onward stays in sight, however many findings there are. */
.debrief footer {
  position: sticky;
  bottom: 0;
  display: flex;
  gap: 0.4rem;
  margin-block: -0.5rem;
  padding-block: 0.5rem;
  background: var(--paper);
}

footer > * { flex: auto; padding-inline: 0.5rem; min-height: 2.6rem }
