svg { display: block; width: 100%; }
text { text-anchor: middle; }

.hoop { fill: #1b100d; stroke: #6b4226; stroke-width: 12; }
.lacing { fill: none; stroke: #d9bf94; stroke-width: 12; stroke-dasharray: 3 39.41; }
.head { fill: var(--skin); stroke: #c9ab7c; stroke-width: 3; }
.title { fill: var(--ink); font-family: var(--font-heading); font-weight: 700; }
.caption { fill: #6b4c36; font-size: 13px; }

.ring { opacity: var(--ring-opacity, 1); }
.moving .beat:not(.sounding) { opacity: 0.4; transition: opacity 0.15s; }

.beat path { fill: none; stroke: var(--short-beat); stroke-width: 30; stroke-linecap: round; }
.beat.long path { stroke: var(--long-beat); }
.beat text { fill: var(--skin); font-size: 13px; font-weight: 700; }
.onset { fill: var(--ink); }
.stud { fill: var(--ink); opacity: 0.3; }
.subdivided .stud { fill: white; stroke: var(--ink); stroke-width: 2; opacity: 1; }

.low-half { fill: #e2c898; }
.seam { fill: none; stroke: #a98652; stroke-width: 2; }
.halves text { fill: var(--ink); font-size: 16px; font-weight: 700; text-transform: capitalize; }
.plate { fill: var(--skin); stroke: var(--ink); stroke-width: 1.5; }
.plate.low { fill: var(--ink); stroke: var(--skin); }
.sign { fill: var(--ink); }
.plate.low + .sign { fill: var(--skin); }
