/* The padding leaves room for a focus ring, which the scrolling would cut off. */
.recipes { display: flex; align-items: center; gap: 0.4rem; margin: -4px; padding: 4px; overflow-x: auto; }

#menu-title { flex: none; margin-right: 0.4rem; color: var(--syrup-muted); font: italic 0.95rem var(--font-heading); }

button { flex: none; border-color: var(--crust); border-radius: 2rem; background: var(--paper); color: inherit; }
button:hover { border-color: var(--syrup-muted); }
button[aria-pressed="true"] { border-color: var(--syrup); background: var(--syrup); color: var(--cream); }
