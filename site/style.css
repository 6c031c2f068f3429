@import "stet/look";

@palette { color: #a5364f; gray: warm }

:root {
  --font-heading: "Iowan Old Style", "Palatino Linotype", Palatino, Georgia, serif;
  --radius: 10px;
  --paper: light-dark(#fffdf9, #24222d);
  --recess: light-dark(#f0e8da, #1e1c26);
  --rule: light-dark(#d9cbb6, #464253);
}

h2, h3 { font-family: var(--font-heading); letter-spacing: 0 }
html, body { background: light-dark(#f8f2e8, #14131a) }

:where(button:not(.plain, .primary, .ghost), .button:not(.primary)) {
  background: var(--paper);
  border: 1px solid var(--rule);
}

:where(button:not(.plain, .primary, .ghost, :disabled):hover) { border-color: var(--primary-text) }

/* The yarn changes color on every row, so that a strand can be traced to the row it belongs to. */
.dye-1 { --dye: #7f9bd1 }
.dye-2 { --dye: #74b9cf }
.dye-3 { --dye: #7cc4ad }
.dye-4 { --dye: #b3cd8b }
.dye-5 { --dye: #ecd98e }
.dye-6 { --dye: #f2b565 }
.dye-7 { --dye: #ef8f6b }
.dye-8 { --dye: #e57d8e }
.dye-9 { --dye: #c98ac0 }
.dye-10 { --dye: #a89ae0 }

/* This rings whatever the coach is pointing at. */
button.advised { outline: 3px solid #3d9bea; outline-offset: 1px }

@media print {
  html, body { background: #fff }

  /* The steps for one's needles come last, and are printed without all that's before them. */
  .page > :has(~ .steps-dialog) { display: none }
}
