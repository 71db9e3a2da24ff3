.gauge {
  position: relative; grid-column: 1 / -1; height: 5px;
  background: linear-gradient(90deg, var(--border) 25%, color-mix(in srgb, var(--good) 50%, var(--card)) 0 75%, var(--border) 0);
}
.needle { position: absolute; inset-block: -3px; width: 3px; translate: -50%; background: var(--foreground); }
.out .needle { background: var(--spoiled); }
.out small { color: var(--spoiled); font-weight: 600; }
