.piles { display: grid; gap: 0.6rem; }
.pile { padding: 0.7rem 0.85rem 0.45rem; }
header { display: grid; grid-template-columns: 2.75rem 1fr auto; gap: 0 0.7rem; align-items: center; margin-bottom: 0.4rem; }
header svg { grid-row: span 2; }
h3 { font-size: 1rem; }
.counts { grid-column: span 2; color: var(--muted-foreground); }
.origin { grid-column: 2 / -1; color: var(--muted-foreground); }

.as-issued { fill: none; stroke: var(--input); stroke-dasharray: 2 2; stroke-width: 0.7; }
.good { fill: #fbf9f3; stroke: #77726a; stroke-width: 0.8; }
line { stroke: #bdb7ab; stroke-width: 0.6; }
.held { fill: #e2a233; }
.skid { fill: #8a7355; }

.gates { margin: 0; padding: 0; }
.gates li { display: flex; gap: 0.4rem; align-items: center; padding-block: 0.2rem; border-top: 1px solid var(--border); }
.gate { flex: 1; font-variant-numeric: tabular-nums; }
.gate b { display: inline-block; width: 5rem; font-weight: 600; }
.mark { display: flex; color: var(--held); }
.met .mark { color: var(--good); }
.met .gate { color: var(--muted-foreground); }
progress { width: 6rem; }

footer { display: flex; flex-wrap: wrap; gap: 0.25rem; justify-content: end; padding-top: 0.35rem; border-top: 1px solid var(--border); }
