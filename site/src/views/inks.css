.ink { display: inline-flex; align-items: baseline; gap: 0.35em; white-space: nowrap; }
i { width: 0.8em; height: 0.8em; border-radius: 50%; box-shadow: 0 0 0 1px var(--input); }
