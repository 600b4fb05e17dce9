.station {
  container-type: inline-size;
  position: relative;
  display: grid;
  grid-template-columns: minmax(0, 1fr);
  justify-items: center;
  align-content: start;
  gap: 0.4rem;
}

.switches { display: flex; gap: 0.3rem; }
.switches button { gap: 0.25rem; padding: 0 0.6rem; }

.knife { display: flex; align-items: center; gap: 0.2rem; max-width: calc(100% - 0.3rem); }
.knife button { flex: none; width: 2rem; padding: 0; }
.knife output { min-width: 4.9rem; text-align: center; white-space: nowrap; font-size: 0.85rem; }
.knife b { font: 700 1.5rem/1 var(--font-heading); }

.station .eat {
  position: absolute;
  top: 1.1rem;
  left: min(80%, 50% + 4.5rem, 100% - 2rem);
  width: 2rem;
  padding: 0;
  border-color: transparent;
  background: none;
  color: var(--counter-muted);
}

@container (max-width: 9.6rem) {
  /* Where there's no room, the count gives up the space beside it. */
  .knife { gap: 0; }
  .knife output { width: 2.8rem; min-width: 0; font-size: 0.7rem; line-height: 1; }
  .knife b { display: block; font-size: min(1.5rem, 20cqw); }
  .switches button { padding-inline: min(0.6rem, 8cqw); }
  .switches :global(svg) { display: none; }
  .station .eat { top: 0; left: min(70%, 100% - 2rem); }
}
