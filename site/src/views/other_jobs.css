.meanwhile {
  display: grid; gap: 0.3rem; margin-block: 0.4rem 0.8rem; padding: 0.7rem 0.75rem;
  border-radius: var(--radius); background: var(--bench);
}
a {
  display: flex; flex-wrap: wrap; gap: 0 0.5rem; justify-content: space-between; padding: 0.4rem 0.65rem;
  border-radius: var(--radius); background: var(--card); color: inherit; text-decoration: none;
}
a:hover b { text-decoration: underline; }
.best { box-shadow: inset 3px 0 var(--good); }
small { width: 100%; color: var(--muted-foreground); }
