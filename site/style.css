@import "stet/look";

@palette { color: #17504d; gray: warm }

:root {
  --font-heading: "Iowan Old Style", "Palatino Linotype", Palatino, "DejaVu Serif", serif;
  --cream: #fbf1dc;
  --paper: #fffcf4;
  --crust: #e6d3ab;
  --butter: #ffd662;
  --syrup: #47260d;
  --syrup-muted: #795a3b;
}

html, body { background: var(--cream); }

main {
  display: grid;
  grid-template-columns: minmax(0, 1fr);
  gap: 0.8rem;
  max-width: 80rem;
  margin: 0 auto;
  padding: 0.9rem clamp(0.6rem, 2vw, 1.5rem) 0.8rem;
  background: none;
  color: var(--syrup);
}

main > header { display: flex; flex-wrap: wrap; align-items: center; gap: 0.3rem; }
main > header hgroup { display: flex; flex-flow: row wrap; align-items: baseline; gap: 0 1rem; margin-right: auto; }
main > header p { color: var(--syrup-muted); font: italic 1rem var(--font-heading); }
h1 { font-size: clamp(1.5rem, 4vw, 1.9rem); font-weight: 700; letter-spacing: -0.02em; }

@media (40rem < width < 64rem) {
  main > header p { display: none; }
}

.panels { display: grid; grid-template-columns: repeat(auto-fit, minmax(min(100%, 27rem), 1fr)); gap: 0.8rem; }

/* Two reports take the row next to the pancakes, and the timeline goes under them. */
.two-parts > #rhythm { grid-column: 1 / -1; order: 1; }

.panel {
  display: grid;
  grid-template-columns: minmax(0, 1fr);
  align-content: start;
  gap: 0.6rem;
  padding: 0.8rem 1.1rem;
  border: 1px solid var(--crust);
  border-radius: 1.25rem;
  background: var(--paper);
}

.panel hgroup { display: flex; flex-flow: row wrap; align-items: baseline; gap: 0 0.8rem; }
.panel h2 { font: 700 1.2rem/1.4 var(--font-heading); }
.panel hgroup p { color: var(--syrup-muted); }

@keyframes whirl { to { rotate: -1turn; } }
