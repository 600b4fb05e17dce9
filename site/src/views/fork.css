.starting-line { stroke: #8d8068; stroke-width: 2; stroke-dasharray: 4 3; }
.spark { fill: none; stroke: #fff; stroke-width: 3; stroke-linecap: round; }

/* The fork swings from its keycap. */
.fork { transform: rotate(58deg); transform-origin: 0 -158px; transition: transform 140ms ease-out; }
.fork.down { transform: none; transition-duration: 35ms; }

.shadow { fill: rgb(0 0 0 / 0.25); transform: translate(4px, 3px); }
.steel { fill: #c5ced4; stroke: #55626b; stroke-width: 1; stroke-linejoin: round; }
.shine { fill: none; stroke: #fff; stroke-width: 2; stroke-linecap: round; }

.keycap rect { fill: #fff8e8; }
.keycap .side { fill: #b9a77f; }
.keycap text { fill: currentColor; font: 800 20px var(--font-sans); text-anchor: middle; }
.keycap.down .top { transform: translateY(4px); }
.keycap.down .top rect { fill: currentColor; stroke: #fff8e8; stroke-width: 2; }
.keycap.down text { fill: #fff; }
