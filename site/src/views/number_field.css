form { position: relative; display: flex; flex-flow: row nowrap; justify-content: center; align-items: center; }

input {
  flex: none;
  height: 1.6rem;
  min-height: 0;
  padding: 0;
  border: 1px solid rgb(255 255 255 / 0.28);
  border-radius: 0.4rem;
  background: rgb(0 20 20 / 0.35);
  color: inherit;
  text-align: center;
  user-select: text;
  -webkit-user-select: text;
}

/* It floats above its field, where it moves no plate and a phone's keyboard can't hide it. */
.refusal {
  position: absolute;
  bottom: calc(100% + 0.3rem);
  width: min(100% - 0.4rem, 12rem);
  margin: 0;
  padding: 0.3rem 0.5rem;
  border-radius: 0.5rem;
  background: var(--butter);
  color: var(--syrup);
  font-size: 0.85rem;
  line-height: 1.25;
  text-align: center;
  pointer-events: none;
}
