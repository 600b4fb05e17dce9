.dish { cursor: pointer; touch-action: pan-y; outline-offset: -4px; -webkit-tap-highlight-color: transparent; }
.dish svg { color: var(--topping); }
