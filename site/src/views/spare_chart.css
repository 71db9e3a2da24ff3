figure { flex: 1 1 18rem; margin: 0; }
figcaption { margin: 0 0 0.4rem; }
svg { display: block; width: 100%; height: 4.5rem; }
rect { fill: var(--good); }
.short { fill: var(--spoiled); }
line { stroke: var(--foreground); vector-effect: non-scaling-stroke; }
.starts { position: relative; height: 1.3rem; margin-top: 0.2rem; overflow: hidden; }
small {
  position: absolute; padding-left: 0.25rem; border-left: 1px solid var(--input);
  background: var(--card); color: var(--muted-foreground); white-space: nowrap;
}
