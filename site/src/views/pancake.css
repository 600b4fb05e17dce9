.paints { position: absolute; width: 0; height: 0; }

.plate-shadow { fill: rgb(0 20 20 / 0.28); }
.plate-band { fill: none; stroke: currentColor; stroke-width: 4; }

.batter { stroke: #d9ab5f; stroke-width: 1.2; }
.freckle { fill: #8f4d14; opacity: 0.28; }
.bubble { fill: #fbdf9f; opacity: 0.4; }

.crumb { stroke: #fbe6b2; stroke-width: 6; }
.cut { stroke: #5d3210; stroke-width: 2.2; }
.syrup { stroke: currentColor; stroke-width: 6.5; stroke-linecap: round; }
.syrup-shine { stroke: rgb(255 255 255 / 0.45); stroke-width: 1.2; stroke-linecap: round; }

.melt { fill: #f7c948; opacity: 0.85; }
.butter { fill: #fff2a6; stroke: #f3d562; stroke-width: 2; }

.fruit-shadow { fill: #6b3608; opacity: 0.16; }
.pips { stroke-width: 1.3; stroke-linecap: round; }
.seeds { fill: none; stroke-width: 1.8; stroke-dasharray: 1 2; }

.smear { fill: none; stroke: currentColor; opacity: 0.24; }
.streak { fill: none; stroke: #fff3cf; stroke-width: 1.5; stroke-dasharray: 22 18 8 52; stroke-linecap: round; opacity: 0.55; }

@media (prefers-reduced-motion: no-preference) {
  .streak { animation: whirl 1s linear infinite; }
}
