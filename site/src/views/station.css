.station {
  container-type: inline-size;
  position: relative;
  display: grid;
  grid-template-columns: minmax(0, 1fr);
  justify-items: center;
  align-content: start;
  gap: 0.4rem;
}

.switches { display: flex; gap: 0.3rem; }
.switches button { gap: 0.25rem; padding: 0 0.6rem; }

.knife { display: flex; align-items: center; gap: 0.2rem; }
.knife button { width: 2rem; padding: 0; }
.knife output { min-width: 4.9rem; text-align: center; white-space: nowrap; font-size: 0.85rem; }
.knife b { font: 700 1.5rem/1 var(--font-heading); }

.station .eat {
  position: absolute;
  top: 1.1rem;
  left: calc(50% + min(30%, 4.5rem));
  width: 2rem;
  padding: 0;
  border-color: transparent;
  background: none;
  color: var(--counter-muted);
}

@container (max-width: 9.6rem) {
  .knife output { min-width: 2.4rem; font-size: 0.7rem; line-height: 1; }
  .knife b { display: block; }
  .switches :global(svg) { display: none; }
  .station .eat { top: 0; left: 70%; }
}
