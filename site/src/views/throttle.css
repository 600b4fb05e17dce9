.throttle {
  display: flex;
  flex-wrap: wrap;
  align-items: center;
  justify-content: center;
  gap: 0.5rem;
  padding: 0.6rem 1rem;
  background: rgb(0 20 20 / 0.35);
}

input[type="range"] { flex: 1; width: auto; min-width: 9rem; margin: 0 0.5rem; accent-color: var(--butter); --primary: var(--butter); }

.throttle .spin-up { border-color: var(--butter); color: var(--butter); font-weight: 700; }

@container (max-width: 46rem) {
  .throttle { padding-inline: 0.4rem; column-gap: 0.3rem; }
  input[type="range"] { flex-basis: 100%; order: -1; }
  button :global(svg) { display: none; }
}
