.dish { cursor: pointer; touch-action: pan-y; outline-offset: -4px; -webkit-tap-highlight-color: transparent; }
.dish svg { color: var(--topping); }

.wave { fill: none; stroke: currentColor; stroke-width: 3.5; stroke-linejoin: round; }

@media (prefers-reduced-motion: no-preference) {
  .wave { animation: whirl 9s linear infinite; }
}
