form { position: relative; display: flex; flex-flow: row nowrap; justify-content: center; align-items: center; gap: 0 0.3rem; width: 100%; }

/* The width is for the longest rates, so that the field keeps still as the speed changes. */
.rate { min-width: 5.6rem; margin: 0; color: var(--counter-muted); font-size: 0.85rem; font-variant-numeric: tabular-nums; text-align: center; white-space: nowrap; }

input {
  flex: none;
  width: 4.4rem;
  height: 1.6rem;
  min-height: 0;
  padding: 0;
  border: 1px solid rgb(255 255 255 / 0.28);
  border-radius: 0.4rem;
  background: rgb(0 20 20 / 0.35);
  color: inherit;
  text-align: center;
  user-select: text;
  -webkit-user-select: text;
}

input::placeholder { color: var(--counter-muted); font-size: 0.8rem; }

/* It floats above the field, where it moves no plate and a phone's keyboard can't hide it. */
.refusal {
  position: absolute;
  bottom: calc(100% + 0.3rem);
  width: min(100% - 0.4rem, 12rem);
  margin: 0;
  padding: 0.3rem 0.5rem;
  border-radius: 0.5rem;
  background: var(--butter);
  color: var(--syrup);
  font-size: 0.85rem;
  line-height: 1.25;
  text-align: center;
  pointer-events: none;
}

@container (max-width: 10.4rem) {
  form { flex-direction: column; }
}
