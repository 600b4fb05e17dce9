.panel > svg { width: calc(100% - 1.2rem); height: 158px; margin-left: 1.2rem; overflow: visible; }
text { fill: var(--syrup-muted); text-anchor: middle; }

.step { stroke: var(--crust); }
.start { stroke: var(--syrup); stroke-width: 2; stroke-dasharray: 4 3; }
.playhead { stroke: #e19a00; stroke-width: 3; stroke-linecap: round; }

.count { font-size: 0.7rem; }
.count.clicks { fill: var(--syrup); font-weight: 800; }

.string { overflow: visible; }
.string path { fill: none; stroke: currentColor; stroke-width: 3; stroke-opacity: 0.4; vector-effect: non-scaling-stroke; }
.lane circle { fill: var(--paper); stroke: currentColor; stroke-width: 2.5; }
.lane.down circle { fill: currentColor; }
.lane .struck { animation: strike 260ms ease-out; }

@keyframes strike { from { stroke-width: 13; } }

.syllable { font: italic 0.95rem var(--font-heading); }
.syllable.spoken { fill: var(--syrup); font-weight: 700; }

@media (max-width: 34rem) {
  .syllable { font-size: 0.7rem; }
  .count { font-size: 0.6rem; }
}
