.steps-dialog { width: min(36rem, 100vw - 1.5rem); max-width: none }
header { display: flex; flex-wrap: wrap; align-items: center; justify-content: space-between; gap: 0.5rem }
h2 { margin: 0; font-size: 1.5rem }
.buttons { display: flex; gap: 0.35rem }

/* There's room for three digits. */
ol { padding-inline-start: 2.75rem; font-size: 1rem }

@media print {
  .steps-dialog { width: auto }
  .steps-dialog, h2, p, p.alert, li, li::marker { background: #fff; color: #000 }
  p.alert { border: 1px solid #000 }
  .buttons { display: none }
}
