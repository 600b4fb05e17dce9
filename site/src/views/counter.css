.counter {
  --counter: #17504d;
  --counter-muted: #b4d6cf;
  --ring: var(--butter);
  container-type: inline-size;
  overflow: hidden;
  border-radius: 1.25rem;
  background:
    radial-gradient(ellipse at 50% 25%, rgb(255 255 255 / 0.1), transparent 70%),
    repeating-linear-gradient(0deg, rgb(255 255 255 / 0.025) 0 28px, transparent 28px 56px),
    repeating-linear-gradient(90deg, rgb(255 255 255 / 0.025) 0 28px, transparent 28px 56px),
    var(--counter);
  color: #fff8e8;
  box-shadow: 0 10px 24px -12px rgb(40 25 0 / 0.6);
  user-select: none;
  -webkit-user-select: none;
}

.counter :global(button:where(:not(.plain))) {
  min-height: 2rem;
  height: 2rem;
  border: 1px solid rgb(255 255 255 / 0.28);
  border-radius: 1rem;
  background: rgb(255 255 255 / 0.08);
  color: inherit;
  box-shadow: none;
  touch-action: manipulation;
}

.counter :global(button:where(:not(.plain):enabled:hover)) { background: rgb(255 255 255 / 0.2); }

.counter :global(button[aria-pressed="true"]:not(.plain)) {
  border-color: var(--butter);
  background: var(--butter);
  color: var(--syrup);
}

.verdicts {
  display: none;
  margin: -0.3rem 0 0.3rem;
  background: var(--paper);
  color: var(--syrup);
  text-align: center;
}

.verdicts > div { flex: 1 1 0; }
.verdicts b { font-size: 0.8rem; line-height: 1rem; }
.verdict { max-width: none; margin: 0; font: 700 1.1rem/2rem var(--font-heading); white-space: nowrap; }

/* Half the width leaves the longest verdict two lines, which mustn't move the plates. */
.two > div { display: grid; align-content: center; height: 3.2rem; }
.two .verdict { font-size: 1rem; line-height: 1; white-space: normal; }

/* A small screen can't show the report along with the pancakes, so its headline is repeated here. */
@media (max-width: 50rem), (max-height: 34rem) {
  .verdicts { display: flex; }
}

.stations {
  --dish-height: min(clamp(12rem, 100svh - 35.5rem, 20rem), var(--widest-dish));
  --widest-dish: 29vw;
  display: flex;
  margin: 0;
  padding: 0 0 0.9rem;
  list-style: none;
  outline: none;
}

.stations:has(> :global(:nth-child(5))) { --widest-dish: 24vw; }
.stations:has(> :global(:nth-child(6))) { --widest-dish: min(19vw, 15.4rem); }
.stations > :global(li) { flex: 1 1 0; min-width: 0; margin: 0; }

/* Each dish draws its own length of the spindle, level with the middle of a plate. */
.counter :global(.dish) {
  display: flex;
  justify-content: center;
  width: 100%;
  height: var(--dish-height);
  padding: 0;
  border-radius: 0;
  background:
    linear-gradient(#8a6420, #f9e3a0 22%, #d3a544 42%, #6f4c12 70%, rgb(0 20 20 / 0.3) 72%, transparent)
    0 61% / var(--spindle-length, 100%) 20px no-repeat;
}

.counter :global(.dish > svg) { width: 100%; height: 100%; overflow: visible; }

.stations > .vacancy { flex-grow: 0.6; min-width: 5.2rem; }

.counter .vacancy button {
  --size: clamp(5rem, 10cqw, 6.5rem);
  flex-direction: column;
  gap: 0.1rem;
  width: var(--size);
  height: var(--size);
  margin-top: calc(var(--dish-height) * 0.593 - var(--size) / 2);
  border: 2px dashed var(--counter-muted);
  border-radius: 50%;
  background: #215c58;
  font-size: min(1em, 0.145 * var(--size));
  line-height: 1.15;
  white-space: normal;
}

.vacancy span { width: min-content; }
.counter .vacancy button:hover { background: #2f706b; }

/* On a narrow screen the spindle runs in two rows. */
@container (max-width: 46rem) {
  .stations { flex-wrap: wrap; row-gap: 0.6rem; --widest-dish: 53vw; }
  .stations > :global(li) { flex-basis: 50%; }
  .stations:has(> :global(:nth-child(5))) { --widest-dish: 38vw; }
  .stations:has(> :global(:nth-child(5))) > :global(li) { flex-basis: 33%; }
  .counter .vacancy button { --size: 6rem; }
}
