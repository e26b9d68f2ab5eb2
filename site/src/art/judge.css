svg { display: block; width: 100%; overflow: visible; }
.outlined { fill: var(--ink); stroke: var(--ink); stroke-width: 2; stroke-linejoin: round; stroke-linecap: round; }
.line { fill: none; stroke-width: 3; }
.hat { transform-origin: 50px 42px; transition: transform 0.2s; }
.hat.raised { transform: translateY(-6px) rotate(-7deg); }
