form { position: relative; display: flex; flex-flow: row nowrap; justify-content: center; align-items: center; gap: 0 0.3rem; width: 100%; }

/* The width is for the longest rates, so that the field keeps still as the speed changes. */
.rate { min-width: 5.6rem; margin: 0; color: var(--counter-muted); font-size: 0.85rem; font-variant-numeric: tabular-nums; text-align: center; white-space: nowrap; }

input { width: 4.4rem; }
input::placeholder { color: var(--counter-muted); font-size: 0.8rem; }

@container (max-width: 10.4rem) {
  form { flex-direction: column; }
}
