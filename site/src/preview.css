.way { fill: #fffdf5; stroke: var(--ink); stroke-width: 2.5; stroke-linejoin: round; }

.ghost { opacity: 0.5; }
.arrow { color: #14604c; }
.arrow.lane { color: #c4620a; }
.shaft { stroke: currentColor; stroke-width: 6; stroke-linecap: round; }
.lane .shaft { stroke-width: 8; stroke-dasharray: 0 16; }
.tip { fill: currentColor; stroke: #fffdf5; stroke-width: 2; stroke-linejoin: round; }

.room path { fill: #c9f2dd; stroke: #14604c; stroke-width: 2; }
.room text { fill: #0c3d30; font: 700 23px var(--font-sans); text-anchor: middle; }
.room.chosen path { fill: #14604c; stroke: #fffdf5; }
.room.chosen text { fill: #fff; }
