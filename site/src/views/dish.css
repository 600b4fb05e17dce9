.dish { cursor: pointer; touch-action: pan-y; outline-offset: -4px; -webkit-tap-highlight-color: transparent; }
.dish svg { color: var(--topping); }

.wave { fill: none; stroke: currentColor; stroke-width: 3.5; stroke-linejoin: round; }

.tap-here { display: none; }
.tap-here circle { fill: var(--butter); stroke: var(--syrup); stroke-width: 2; }
.tap-here text { fill: var(--syrup); font: 800 23px var(--font-sans); text-anchor: middle; }

@media (max-width: 50rem), (pointer: coarse) {
  .tap-here { display: inline; }
}

@media (prefers-reduced-motion: no-preference) {
  .wave { animation: whirl 9s linear infinite; }
}
