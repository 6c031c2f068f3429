.brief { display: flex; flex-wrap: wrap; align-items: baseline; justify-content: space-between; gap: 0.3rem 0.75rem }
h2 { margin: 0; font-size: 1.75rem; line-height: 1.1 }
small { color: var(--muted-foreground) }
p { flex-basis: 100%; margin: 0; font-size: 0.97rem; line-height: 1.4 }
.offers { display: flex; flex-wrap: wrap; gap: 0.35rem }
