.feeder {
  display: flex; flex-wrap: wrap; gap: 0.4rem 1rem; justify-content: space-between;
  padding: 0.55rem 0.75rem 0.7rem; border-radius: var(--radius); background: var(--bench);
}
progress { width: 100%; background: var(--card); }
progress::-webkit-progress-bar { background: var(--card); }
.pull-timer { display: flex; gap: 0.3rem; align-items: center; font-weight: 700; font-variant-numeric: tabular-nums; }
.due { color: var(--spoiled); }
