.delay { display: contents; }
.delay :global(form) { gap: 0.4rem; width: auto; padding-left: 0.5rem; }
label { color: inherit; font-weight: 400; white-space: nowrap; }
.delay :global(input) { width: 3.2rem; }

/* On a narrow screen it has the last row, next to the reports that it corrects. */
@container (max-width: 46rem) {
  .delay :global(form) { flex-basis: 100%; padding: 0; }
}
