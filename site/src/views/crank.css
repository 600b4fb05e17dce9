.dish { align-items: start; --spindle-length: 50%; }

.crank {
  --size: calc(var(--dish-height) * 0.68);
  flex: none;
  width: var(--size);
  height: var(--size);
  margin-top: calc(var(--dish-height) * 0.593 - var(--size) / 2);
  cursor: grab;
  touch-action: none;
}

.crank:active { cursor: grabbing; }
svg { display: block; width: 100%; overflow: visible; }

.arrow { fill: none; stroke: var(--counter-muted); stroke-width: 2.5; stroke-linecap: round; stroke-linejoin: round; }
.shadow { fill: rgb(0 20 20 / 0.28); }
.teeth { fill: none; stroke: #b9882e; stroke-width: 12; stroke-dasharray: 1 1; }
.well { fill: #0e3735; }
.spoke { fill: none; stroke: #b9882e; stroke-width: 9; }
.rim { fill: none; stroke: #dcae4c; stroke-width: 16; }
.groove { fill: none; stroke: #f9e3a0; stroke-width: 2; }
.hub { fill: #dcae4c; stroke: #f9e3a0; stroke-width: 2; }
.arm { stroke: #c5ced4; stroke-width: 16; stroke-linecap: round; }
.bolt { fill: #55626b; }
.knob { fill: #d5402c; stroke: #7f1d11; stroke-width: 2; }
.gleam { fill: rgb(255 255 255 / 0.35); }

p { margin: 0.6rem 0 0; font-size: 0.85rem; text-align: center; }
.speed b { font: 700 1.5rem/1 var(--font-heading); font-variant-numeric: tabular-nums; }
.how { color: var(--counter-muted); }
