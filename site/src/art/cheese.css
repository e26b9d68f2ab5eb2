.shade { fill: #00000030; }
.rind { fill: #ee8f1c; stroke: var(--ink); stroke-width: 3; }
.paste { fill: #ffd54a; }
.holes { fill: #eead27; }
.shine { fill: none; stroke: #ffe3ad; stroke-width: 3; stroke-linecap: round; }
.face { fill: var(--ink); }
.smile { fill: none; stroke: var(--ink); stroke-width: 3; stroke-linecap: round; }

.mat { fill: #1f7a63; }
.glow { fill: #7fe0b5; opacity: 0.4; }
.brass { fill: #dba73a; stroke: var(--ink); stroke-width: 2.5; stroke-linejoin: round; }
.pan { fill: #f3f6f5; }
.dial { fill: #fffdf5; stroke-width: 1.5; }
.ticks { stroke: var(--ink); stroke-width: 1.5; }
.needle { stroke: #d6453d; stroke-width: 3; stroke-linecap: round; }

@media (prefers-reduced-motion: no-preference) {
  .glow { animation: glow 1.4s ease-in-out infinite alternate; }
}

@keyframes glow { to { opacity: 0.12; } }
