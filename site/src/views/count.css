.count {
  --tone: var(--foreground);
  display: grid; grid-template-columns: 17rem minmax(0, 1fr); gap: 1rem 1.5rem; align-items: center;
  padding: 0.9rem 1.25rem; border-top: 3px solid var(--tone);
}
[data-outlook=covered] { --tone: var(--good); }
[data-outlook=depends_on_sorting] { --tone: var(--held); }
[data-outlook=short] { --tone: var(--spoiled); }

.verdict { display: grid; gap: 0.5rem; }
[role=status] { display: grid; gap: 0.2rem; }
h2 { color: var(--tone); font-size: 1.5rem; letter-spacing: -0.02em; }
p { color: var(--muted-foreground); font-size: 0.875rem; }
.term { white-space: nowrap; }
b { color: var(--foreground); font-size: 1rem; font-variant-numeric: tabular-nums; }
i { display: inline-block; width: 0.7em; height: 0.7em; margin: 0 0.35em 0 0.1em; }

.bars { position: relative; display: grid; gap: 4px; margin-block: 0.6rem; }
.bar { display: flex; height: 1.25rem; background: var(--muted); }
.bar span + span { box-shadow: inset 1px 0 var(--card); }
.need-line { position: absolute; inset-block: -6px; border-left: 2px solid var(--foreground); translate: -1px; }
@media (prefers-reduced-motion: no-preference) {
  .bar span, .need-line { transition: width 0.3s, left 0.3s; }
}

[data-shade=good] { background: var(--good); }
[data-shade=held] { background: var(--held-stripes); }
[data-shade=spoiled] { background: var(--spoiled); }
[data-shade=order] { background: light-dark(#454b54, #c3c8cf); }
[data-shade=finishing] { background: #838b96; }
[data-shade=pass] { background: light-dark(#b9bfc7, #565d67); }

@media screen and (max-width: 46rem) { .count { grid-template-columns: minmax(0, 1fr); } }
@media print { .remedies { display: none; } }
