.route { display: flex; flex-wrap: wrap; gap: 0.5rem 0.9rem; margin: 0; padding: 0; }
li { display: grid; grid-template-columns: 3.6rem auto; gap: 0 0.45rem; margin: 0; font-size: 0.82rem; }
svg { grid-row: span 2; background: #fff; outline: 1px solid var(--border); isolation: isolate; }
b { align-self: end; }
small { color: var(--muted-foreground); font-size: inherit; }
.on-press svg { outline: 2px solid var(--foreground); }
.on-press small { color: var(--foreground); }
.to-come svg { opacity: 0.45; }

@media (max-width: 46rem) { li { grid-template-columns: 4.6rem; } svg { margin-bottom: 0.3rem; } }
@media print { .route { display: none; } }
