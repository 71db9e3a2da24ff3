.gauge { position: relative; grid-column: 1 / -1; height: 5px; background: var(--border); }
.band { position: absolute; inset-block: 0; width: 50%; background: color-mix(in srgb, var(--good) 50%, var(--card)); }
.needle { position: absolute; inset-block: -3px; width: 3px; translate: -50%; background: var(--foreground); }
.out .needle { background: var(--spoiled); }
.out small { color: var(--spoiled); font-weight: 600; }
