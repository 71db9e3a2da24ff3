header { display: flex; flex-wrap: wrap; gap: 0.75rem 1.5rem; align-items: center; justify-content: space-between; }
hgroup { flex: 1 1 18rem; overflow-wrap: anywhere; }
h1 { font-size: 1.55rem; }

.toolbar { display: flex; flex-wrap: wrap; gap: 0.25rem; align-items: center; margin-block: -0.4rem -0.2rem; }
.toolbar :global([role=tablist]) { margin: 0 auto 0 0; }
.bench { display: grid; grid-template-columns: minmax(0, 1fr) 22.5rem; gap: 1rem; align-items: start; }
.bench[hidden] { display: none; }

@media (max-width: 54rem) { .bench { grid-template-columns: minmax(0, 1fr); } }
@media (max-width: 34rem) { .toolbar :global([role=tablist]) { order: 1; width: 100%; } }
@media print { .toolbar { display: none; } }
