.person { stroke-linecap: round; stroke-linejoin: round; }
.shade { fill: #00000030; }
.outlined, .coat, .sole { stroke: var(--ink); stroke-width: 2.5; }
.coat { fill: currentColor; }
.arms { fill: none; stroke: color-mix(in srgb, currentColor 70%, black); stroke-width: 8; }
.legs { fill: none; stroke: var(--ink); stroke-width: 8; }
.sole { fill: #a9805c; }
.buttons { stroke: #fff8ea; stroke-width: 4; }
.features { fill: none; stroke: #24160f; stroke-width: 2.6; }
.stars { fill: #ffd54a; stroke: var(--ink); stroke-width: 1.2; }

.badge { fill: #fffdf5; stroke: var(--ink); stroke-width: 2; }
.timer { fill: #b3261e; stroke: #fffdf5; stroke-width: 1.5; }
.rest { fill: #fff; font: 800 26px var(--font-sans); text-anchor: middle; }
.shaft { fill: none; stroke: var(--ink); stroke-width: 5; stroke-linejoin: round; }
.tips { fill: var(--ink); }
.blockade { fill: #f4a9938c; stroke: #c2412f; stroke-width: 3; stroke-dasharray: 9 6; }
