.coach {
  display: flex;
  align-items: center;
  gap: 0.9rem;
  min-height: 3.4rem;
  padding: 0.25rem 0.75rem;
  border-radius: var(--radius);
  background: light-dark(#f0e8da, #1e1c26);
}

.on { background: light-dark(#dcecfa, #1d3247) }
label { flex: none; font-weight: 700 }
.hint { margin: 0; color: var(--muted-foreground); line-height: 1.3 }
.on .hint { color: var(--foreground) }

@media (max-width: 30rem) {
  .coach { min-height: 4rem }
}
