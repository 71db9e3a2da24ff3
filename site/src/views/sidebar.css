aside {
  position: sticky; top: var(--bar-height); max-height: calc(100dvh - var(--bar-height));
  overflow-y: auto; display: grid; grid-template-columns: minmax(0, 1fr); gap: 1.25rem;
  align-content: start; padding: 1.25rem 0.25rem 1.25rem 1rem;
}
h2 { margin-bottom: 0.5rem; }

.units { display: grid; grid-template-columns: 1fr 1fr; gap: 0.4rem; margin: 0; padding: 0; }
.units li {
  display: grid; padding: 0.4rem 0.5rem; font-weight: 600;
  border: 1px solid var(--border); border-radius: var(--radius); background: var(--card);
}
small { color: var(--muted-foreground); font-weight: 400; white-space: nowrap; }

.jobs { display: grid; gap: 0.25rem; }
.jobs a {
  display: flex; flex-wrap: wrap; justify-content: space-between; gap: 0.2rem; align-items: center;
  padding: 0.55rem 0.5rem 0.55rem 0.65rem; color: inherit; text-decoration: none;
  border: 1px solid transparent; border-radius: var(--radius);
}
.jobs strong { width: 100%; overflow-wrap: anywhere; }
.badge { box-shadow: inset 0 0 0 1px color-mix(in srgb, currentColor 18%, transparent); }
.jobs a:hover { border-color: var(--border); }
.jobs a[aria-current] {
  border-color: var(--border); background: var(--card); box-shadow: inset 3px 0 var(--foreground);
}
.row > button { background: var(--card); box-shadow: 0 0 0 1px var(--border); }

@media (max-width: 68rem) {
  aside { position: static; max-height: none; gap: 0.75rem; padding: 1rem 1rem 0; }
  .units li { display: flex; gap: 0.6rem; align-items: center; }
  .jobs { grid-auto-flow: column; grid-auto-columns: 14rem; overflow-x: auto; }
  .jobs a { border-color: var(--border); }
}
@media print { aside { display: none; } }
