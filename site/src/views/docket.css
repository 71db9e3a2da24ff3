.docket { padding: 0 1.25rem 0.3rem; }
header, .off-press { padding-block: 0.8rem; border-bottom: 2px solid var(--foreground); }
header { display: flex; flex-wrap: wrap; gap: 0.25rem 0.9rem; align-items: center; }
h2 { margin-right: auto; }
.off-press { --gap: 0.7rem; padding-block: 1rem; }
.off-press:last-child { border: 0; }

ol { margin: 0; padding: 0; }
.step {
  display: grid; grid-template-columns: 1.5rem 6.5rem minmax(0, 1fr); gap: 0.4rem 0.7rem;
  align-items: center; margin: 0; padding-block: 0.4rem;
}
.step + .step { border-top: 1px solid var(--border); }
h3 { color: var(--muted-foreground); font-size: 0.9rem; }
.numeral {
  border: 1px solid var(--border); color: var(--muted-foreground);
  font: 700 0.85rem/1.4rem var(--font-figures); text-align: center;
}
.done .numeral { background: var(--muted); }
[aria-current] h3 { grid-column: span 2; color: var(--foreground); font-size: 1.05rem; }
[aria-current] .numeral { border-color: var(--foreground); background: var(--foreground); color: var(--card); }
.step[aria-current] { padding-block: 0.7rem; }
.work { --gap: 0.75rem; grid-column: 2 / -1; }

.log { display: grid; gap: 0.15rem; }
.log:empty { display: none; }
.logged { display: flex; gap: 0.4rem; align-items: center; color: var(--muted-foreground); font-size: 0.82rem; }
.logged > :global(svg) { flex: none; color: var(--good); }
.logged.fault, .fault > :global(svg) { color: var(--spoiled); }
time { margin-left: auto; white-space: nowrap; font-variant-numeric: tabular-nums; }

@media (max-width: 46rem) {
  .docket { padding-inline: 0.85rem; }
  .step > p { grid-column: 2 / -1; margin-top: -0.3rem; }
  .work { grid-column: 1 / -1; }
}
