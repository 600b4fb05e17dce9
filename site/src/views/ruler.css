.ruler {
  width: 100%;
  height: 101px;
  mask-image: linear-gradient(90deg, transparent, #000 6%, #000 94%, transparent);
}

.scale { overflow: visible; }

text { fill: var(--syrup-muted); font-size: 0.62rem; text-anchor: middle; }
.tempo { fill: var(--syrup); font-size: 0.8rem; font-weight: 700; }

.tape { fill: #f8e2a4; }
.tick { stroke: #a8916a; }
.ivory { fill: #fff; stroke: #a8916a; }
.ebony { fill: #35251a; }

.flag line { stroke: currentColor; stroke-width: 2; }
.flag circle { fill: var(--paper); stroke: currentColor; stroke-width: 2; }
.flag text { fill: currentColor; font-size: 0.72rem; font-weight: 800; }
.flag.down circle { fill: currentColor; }
.flag.down text { fill: #fff; }
