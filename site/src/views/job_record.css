.record { display: grid; grid-template-columns: minmax(0, 1fr); gap: 1rem; padding: 1.1rem 1.25rem; }
header { display: flex; flex-wrap: wrap; gap: 0.5rem; align-items: center; }
h2 { flex: 1 0 14rem; }
h2 small { margin-left: 0.4rem; color: var(--muted-foreground); font-weight: 400; }

.summary { display: flex; flex-wrap: wrap; gap: 1rem 2rem; align-items: start; }
dl { flex: 1 1 22rem; display: grid; grid-template-columns: auto 1fr; gap: 0.2rem 1rem; align-items: baseline; margin: 0; }
dt { color: var(--muted-foreground); }
dt, dd { margin: 0; }

del { color: var(--muted-foreground); text-decoration-color: var(--spoiled); }
.fault { color: var(--spoiled); font-weight: 600; }
.reason { display: block; color: var(--held); }
.record :global(.wrap) { overflow-wrap: anywhere; }
.record :global(tr) { --row-background: var(--card); }
.record :global(tr:has(del, .reason)) { --row-background: color-mix(in srgb, #e2a233 9%, var(--card)); }
.record :global(tbody tr), .record :global(td) { height: auto; }
@media (min-width: 46rem) { .record :global(td) { padding-block: 0.25rem; } }

.signatures { display: none; }

@media print {
  .record { padding: 0; border: 0; }
  .record > :global(*) { margin-inline: 0; padding-inline: 0; }
  .record :global(td), .record :global(th) { padding: 2pt 4pt; font-size: 8.5pt; }
  /* Paper is narrow, so the figures give up their fixed widths to the entry. */
  .record :global(table) { table-layout: auto !important; width: 100% !important; min-width: 0 !important; }
  .record :global(:is(col, th, td)) { width: auto !important; min-width: 0 !important; max-width: none !important; }
  .record :global(td:not(.wrap)) { white-space: nowrap; }
  .record :global(tr > :last-child), .record :global(button) { display: none; }
  .signatures { display: flex; gap: 2rem; padding-top: 2.5rem; break-inside: avoid; }
  .signatures span { flex: 1; border-top: 1px solid; }
}
