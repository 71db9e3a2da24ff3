.passes { display: grid; gap: 0.5rem; padding-block: 0.8rem; border-block: 1px solid var(--border); }
.passes > button { justify-self: start; }
.pass { display: grid; grid-template-columns: auto repeat(3, minmax(0, 1fr)) auto; gap: 0.2rem 0.5rem; align-items: center; }
.pass select { width: 100%; min-width: 0; }

@media (max-width: 46rem) {
  .pass { grid-template-columns: repeat(3, minmax(0, 1fr)) auto; column-gap: 0.25rem; }
  .pass b { grid-column: 1 / -1; }
}
