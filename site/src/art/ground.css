.coping { fill: #ead9b8; stroke: #5d2f23; stroke-width: 3; }

.mortar { fill: #b9a98a; }
.flagstone { fill: #e6dac0; }
.flagstone.dark { fill: #dccfb2; }
.crack { stroke: #00000012; stroke-width: 5; stroke-linecap: round; }

.wet .mortar { fill: #8497a1; }
.wet .flagstone { fill: #bccad0; }
.wet .flagstone.dark { fill: #b0c0c7; }
.puddle { fill: #97b7cb; }
.ripple { fill: none; stroke: #e9f5fb; stroke-width: 2; opacity: 0.5; }
.raindrop { stroke: #ffffff8c; stroke-width: 2.5; stroke-linecap: round; }
.rain { pointer-events: none; }

@media (prefers-reduced-motion: no-preference) {
  .rain { animation: fall 0.7s linear infinite; }
}

@keyframes fall { to { translate: 0 200px; } }
