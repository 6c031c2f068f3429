.toolbox { display: grid; gap: 0.45rem }
.group { display: grid; grid-template-columns: 3.9rem minmax(0, 1fr); align-items: center }

.group-title {
  color: var(--muted-foreground);
  font-size: 0.7rem;
  font-weight: 700;
  letter-spacing: 0.05em;
  line-height: 1.2;
  text-transform: uppercase;
}

.buttons { display: flex; gap: 0.35rem }
.actions { margin-top: 0.35rem }
button { flex: 1 1 auto; min-width: 0; min-height: 2.6rem; padding-inline: 0.5rem }
.dimmed { background: none; color: var(--muted-foreground); border-style: dashed; box-shadow: none }

button[aria-pressed="true"] {
  background: light-dark(#272c42, #dfe3f2);
  border-color: transparent;
  color: light-dark(#fff, #1b1f30);
}

.two-lines { flex-direction: column; gap: 0; padding-block: 0.3rem; line-height: 1.2 }
.two-lines small { color: inherit; font-size: 0.75rem; font-weight: 400 }

.row-chip { flex-basis: 0; padding: 0 }
.row-chip.loose { background: var(--dye); border-color: #0003; color: #1b1420; font-weight: 700 }

@media (max-width: 30rem) {
  .group { grid-template-columns: 3.3rem minmax(0, 1fr) }
  .group-title { font-size: 0.62rem }
  .buttons { gap: 0.2rem }
  button { padding-inline: 0.25rem }
}
