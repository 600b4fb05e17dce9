.climb { display: flex; align-items: center; gap: 0.7rem; padding-left: 0.5rem; --primary: var(--butter); }
.climb label { align-items: center; color: inherit; white-space: nowrap; }
.climb p { margin: 0; color: var(--butter); font-variant-numeric: tabular-nums; white-space: nowrap; }

/* On a narrow screen it has the first row of the throttle, above the slider. */
@container (max-width: 46rem) {
  .climb { flex-basis: 100%; order: -2; }
}
