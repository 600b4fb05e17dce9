.guide { fill: none; stroke: #ddd2ba; stroke-width: 0.7; }
.target { stroke: #8d8068; stroke-width: 1.2; }

.on_time { color: #1c8a4b; }
.early { color: #1d74c9; }
.late { color: #d9531e; }
.extra, .missed { color: #55483a; }

.drip { fill: none; stroke: currentColor; stroke-width: 3; opacity: 0.6; }
.symbol { fill: currentColor; stroke: currentColor; stroke-width: 2; stroke-linecap: round; stroke-linejoin: round; }
.symbol.missed { fill: #fff; stroke-width: 1.5; }
