.guide { width: min(46rem, 100vw - 1.5rem); max-width: none }
header { display: flex; align-items: center; justify-content: space-between }
h2 { margin: 0; font-size: 1.5rem }
h3 { font-size: 1.2rem }

.specimens { display: grid; grid-template-columns: repeat(3, 1fr); gap: 1rem }
figure { margin: 0 }
svg { display: block; width: 100%; border-radius: var(--radius); background: #20243a }
figcaption { margin-top: 0.35rem; color: var(--foreground); line-height: 1.3 }

@media (max-width: 36rem) {
  .specimens { grid-template-columns: repeat(2, 1fr) }
}
