.coach {
  display: grid;
  place-items: center;
  max-width: none;
  margin: 0 0 0.3rem;
  padding: 0.45rem 1rem;
  background: rgb(0 20 20 / 0.35);
  color: var(--butter);
  font: italic 1rem/1.3 var(--font-heading);
  text-align: center;
}

.for-touch { display: none; }

@media (pointer: coarse) {
  .for-keys { display: none; }
  .for-touch { display: inline; }
}

/* A hint that changed the height would move a pancake out from under a finger. */
@container (max-width: 50rem) {
  .coach { height: 3.4rem; padding: 0 0.6rem; font-size: 0.85rem; }
}
