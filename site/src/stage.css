.stage {
  container-type: inline-size;
  position: relative;
  overflow: hidden;
  color: #c5cbe0;
  background: radial-gradient(ellipse at 50% 40%, #272c42, #1b1f30);
  user-select: none;
  /* High contrast would take the mat away, and leave the white marks on white. */
  forced-color-adjust: none;
}

/* This is one of the picture's own units, so that HTML can be laid over it exactly. */
.stage > * { --unit: calc(100cqw / 720); font-size: max(11px, 14 * var(--unit)) }

.work { position: relative }
svg { display: block; width: 100% }

.facing { position: absolute; z-index: 1; margin: 0; top: calc(7 * var(--unit)); left: calc(16 * var(--unit)) }
.facing b { color: #fff }

.veil { fill: #1b1f3033 }
.fault-mark { fill: none; stroke: #fff; stroke-width: 3; filter: drop-shadow(0 0 3px #000) }
.loose-ring { fill: none; stroke: #fff; stroke-width: 2.5; stroke-dasharray: 2 7; stroke-linecap: round }

.row-number, .should-be span {
  position: absolute;
  top: calc((var(--y) + 7) * var(--unit));
  left: calc(28 * var(--unit));
  translate: -50% -50%;
  color: var(--dye);
  font-weight: 700;
}

.should-be p { position: absolute; margin: 0; top: calc(7 * var(--unit)); right: calc(16 * var(--unit)) }

/* The hook's handle can pass behind these. */
.should-be span { left: calc(692 * var(--unit)); border-radius: 0.3em; background: #1b1f30 }

@media not (max-width: 54rem) {
  .should-be { display: none }
}

.work button {
  position: absolute;
  left: calc((var(--x) - 32) * var(--unit));
  width: calc(64 * var(--unit));
  min-width: 0;
  min-height: 0;
  padding: 0;
  border-radius: calc(16 * var(--unit));
  background: none;
  cursor: pointer;
}

.work button:focus-visible { outline-color: #fff }

.column {
  top: calc(32 * var(--unit));
  height: calc(566 * var(--unit));
  display: grid;
  place-content: end center;
}

.column span { margin-bottom: calc(6 * var(--unit)); font-weight: 700 }
.work .column:disabled { color: inherit; opacity: 1; cursor: default }
.column:enabled:hover { box-shadow: 0 0 0 1px #fff4 }
.column:enabled[aria-pressed="true"] { color: #fff; box-shadow: 0 0 0 1.5px #fffa }

.loop-grip {
  position: absolute;
  top: calc((var(--y) - 23) * var(--unit));
  left: calc((var(--x) - 32) * var(--unit));
  display: grid;
  place-content: center end;
  width: calc(80 * var(--unit));
  height: calc(46 * var(--unit));
  cursor: grab;
  touch-action: none;
}

.loop-grip :global(svg) {
  width: 1.65em;
  height: 1.65em;
  padding: 0.2em;
  border-radius: 50%;
  background: #fff;
  color: #1b1f30;
}

.strand { top: calc((var(--y) - 20) * var(--unit)); height: calc(46 * var(--unit)) }
.work .strand:hover { background: #ffffff2e }

.strand span {
  position: absolute;
  top: 50%;
  left: 0;
  translate: -70% -50%;
  width: 1.65em;
  line-height: 1.65em;
  border-radius: 50%;
  background: #1b1f30;
  box-shadow: 0 0 0 1.5px var(--dye);
  color: #fff;
  font-weight: 700;
  text-align: center;
}

.commentary {
  display: grid;
  align-items: center;
  min-height: 4.25rem;
  margin: 0;
  padding: 0.5rem 1.1rem;
  background: #12141f;
  color: #eef0f8;
  font-size: 1rem;
  line-height: 1.35;
}

.tone-praise { background: #bfe8cf; color: #0d3322 }
.tone-caution { background: #ffdf9e; color: #3d2600 }

/* Each face has its own animation, so that turning the work starts one. */
@media (prefers-reduced-motion: no-preference) {
  .showing-right { animation: turn-to-right 450ms ease-out }
  .showing-wrong { animation: turn-to-wrong 450ms ease-out }
}

@keyframes turn-to-right {
  from { transform: perspective(90rem) rotateY(-90deg) }
  to { transform: perspective(90rem) rotateY(0) }
}

@keyframes turn-to-wrong {
  from { transform: perspective(90rem) rotateY(90deg) }
  to { transform: perspective(90rem) rotateY(0) }
}

/* There's room for three lines, so that the tools below don't move under a finger. */
@media (max-width: 30rem) {
  .commentary { padding: 0.25rem 0.75rem; font-size: 0.875rem }
}
