.coach {
  display: flex;
  align-items: center;
  gap: 0.7rem;
  min-height: 3.4rem;
  padding: 0.25rem 0.6rem;
  border-radius: var(--radius);
  background: var(--recess);
}

.on { background: light-dark(#dcecfa, #1d3247) }
button { flex: none; padding-inline: 0.6rem }
.on button { background: #1f6cb0; border-color: transparent; color: #fff }
.hint { margin: 0; color: var(--muted-foreground); line-height: 1.3 }
.on .hint { color: var(--foreground) }

@media (max-width: 30rem) {
  .coach { min-height: 4rem }
}
