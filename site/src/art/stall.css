.shade { fill: #0000002b; }
.back { fill: #5a3b2a; }
.post { stroke: #8a5a35; stroke-width: 6; }
.counter { fill: #c08a50; stroke: var(--ink); stroke-width: 2.5; }
.plank { stroke: #96653a; stroke-width: 2; }
.canvas { stroke: var(--ink); stroke-width: 2.5; stroke-linejoin: round; }
.stripe { fill: #fff8ea; }
.ware { stroke: var(--ink); stroke-width: 1.5; stroke-linecap: round; stroke-linejoin: round; }
