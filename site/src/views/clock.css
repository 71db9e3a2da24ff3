.clock { display: flex; flex-wrap: wrap; gap: 0.35rem; align-items: center; }
time { margin-inline: 0.25rem 0.4rem; font: 700 1.05rem var(--font-figures); }
small { color: var(--muted-foreground); }

@media (max-width: 46rem) { small { order: 1; } time { margin-left: 0; } }
