.tempo { display: contents; }
.tempo :global(form) { gap: 0 0.3rem; width: 100%; }

/* The width is for the longest rates, so that the field keeps still as the speed changes. */
.rate { min-width: 5.6rem; margin: 0; color: var(--counter-muted); font-size: 0.85rem; font-variant-numeric: tabular-nums; text-align: center; white-space: nowrap; }

.tempo :global(input) { width: 4.4rem; }
.tempo :global(input)::placeholder { color: var(--counter-muted); font-size: 0.8rem; }

@container (max-width: 10.4rem) {
  .tempo :global(form) { flex-direction: column; }
}
