.composer { width: min(44rem, 100vw - 1.5rem); max-width: none }
h2 { font-size: 1.5rem }
form { display: grid; grid-template-columns: 1fr 1fr; gap: 0.75rem 1.25rem; align-items: start; max-width: none }
.stack { --gap: 0.5rem }
.preview { width: 100%; border-radius: var(--radius); background: #20243a }
.alert, footer { grid-column: 1 / -1 }
.surprise { margin-right: auto }

@media (max-width: 36rem) {
  form { grid-template-columns: 1fr }
}
