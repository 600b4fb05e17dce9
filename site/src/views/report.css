.report { display: flex; flex-wrap: wrap; justify-content: center; align-items: center; gap: 0.6rem 1.2rem; padding-block: 0.5rem; }

/* A finger on each plate is two taps, and not a pinch. */
.still-plate { flex: none; width: 12.5rem; outline-offset: 0; height: auto; padding: 0; border-radius: 50%; touch-action: pan-y; }
.still-plate:active { scale: 0.985; }
.still-plate svg { display: block; width: 100%; height: auto; }

.figures { display: grid; flex: 1 1 13rem; gap: 0.3rem; }
.figures p, .figures h2 { margin: 0; }
.owner { font-weight: 700; line-height: 1.25rem; }
.owner kbd { margin-left: 0.2rem; color: inherit; }
.advice { min-height: 2lh; color: var(--syrup-muted); }

.tally { display: grid; grid-template-columns: repeat(auto-fill, 6.2rem); margin: 0; padding: 0; list-style: none; }
.tally li { margin: 0; white-space: nowrap; }
.tally svg { display: inline; width: 0.9rem; margin-right: 0.25rem; vertical-align: -0.12rem; }

/* When the panels are stacked, this one stays next to the pancakes. */
@media (max-width: 57rem) {
  .report { order: -1; }
}
