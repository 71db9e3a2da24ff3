.diagram {
  display: grid; grid-template-columns: 1fr 6rem 1fr; gap: 0.75rem; align-items: center;
  padding: 1rem; border-radius: var(--radius); background: var(--bench);
}
.diagram.single { grid-template-columns: minmax(0, 18rem); justify-content: center; }
figure { margin: 0; }
figcaption { margin-bottom: 0.5rem; color: var(--foreground); font-size: 0.9rem; text-align: center; }
svg { display: block; width: 100%; }
text { font-size: 11px; font-weight: 700; text-anchor: middle; }

.paper { fill: #fff; stroke: #8a857c; stroke-width: 0.5; }
.steel { fill: #6d747d; }
.corner { fill: var(--foreground); }
.gripper-edge { stroke: var(--gripper); stroke-width: 3; }
.guide-edge { stroke: var(--guide); stroke-width: 3; }
.gripper-label { fill: var(--gripper); }
.guide-label { fill: var(--guide); }
.press-label { fill: var(--muted-foreground); font-size: 10px; font-weight: 400; }

.movement { display: grid; gap: 0.6rem; justify-items: center; text-align: center; perspective: 18rem; }
.movement svg { width: 5rem; }
@media (prefers-reduced-motion: no-preference) {
  [data-turn=sideways] { animation: turn-sideways 3s ease-in-out infinite; }
  [data-turn=tumble] { animation: tumble 3s ease-in-out infinite; }
}
@keyframes turn-sideways { 0%, 20% { transform: rotateY(0); } 65%, 100% { transform: rotateY(180deg); } }
@keyframes tumble { 0%, 20% { transform: rotateX(0); } 65%, 100% { transform: rotateX(-180deg); } }

.instructions { display: grid; gap: 0.25rem; }

@media (max-width: 46rem) {
  .diagram { grid-template-columns: minmax(0, 16rem); justify-content: center; }
  .movement { grid-auto-flow: column; align-items: center; justify-content: center; }
  .movement svg { width: 3rem; }
}
