.reading {
  display: grid;
  grid-template-columns: 11.625rem minmax(0, 1fr);
  gap: 0.5rem;
  padding: 0.7rem 0.9rem 0.5rem;
  border: 1px solid var(--rule);
  border-radius: var(--radius);
  background: var(--paper);
}

h3 { margin: 0 0 0.3rem; font-size: 1.05rem; line-height: 1.15; white-space: nowrap }
h3 small { display: block; color: var(--muted-foreground); font: 0.75rem/1.3 var(--font-sans) }
p { align-self: center; margin: 0 0 0 0.5rem }

/* Each line is as tall as a row of the chart. */
ul { margin: 0; padding: 0.125rem 0 0; list-style: none; font-size: 0.8rem }
.line { display: flex; gap: 0.4rem; height: 1.125rem; margin: 0; line-height: 1.125rem; white-space: nowrap; box-shadow: 0 1px color-mix(in srgb, var(--rule) 45%, transparent) }
.heads { font-size: 0.75rem; font-weight: 700 }
.chart { padding-top: 1.125rem }

/* This gives way on a narrow screen, to make room for "skipped strand". */
.wanted { flex: 0 1 4rem }

@media (max-width: 30rem) {
  .reading { gap: 0.25rem; padding-inline: 0.4rem }
}

@media (max-width: 22rem) {
  .reading { grid-template-columns: minmax(0, 1fr) }
}
