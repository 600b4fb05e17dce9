form { position: relative; display: flex; flex-flow: row nowrap; justify-content: center; align-items: center; gap: 0.4rem; width: auto; padding-left: 0.5rem; }
label { color: inherit; font-weight: 400; white-space: nowrap; }
input { width: 3.2rem; }

/* On a narrow screen it has the last row, next to the reports that it corrects. */
@container (max-width: 46rem) {
  form { flex-basis: 100%; padding: 0; }
}
