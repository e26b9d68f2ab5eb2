.ribbon { display: block; width: 100%; }
.gold { --light: #ffdc5e; --dark: #dd9a10; }
.silver { --light: #eef2f5; --dark: #97a5b2; }
.bronze { --light: #e8ab7a; --dark: #a85f2c; }
.tails { fill: #d6453d; }

/* A thick dotted outline makes the pleats. */
.frill { fill: var(--dark); stroke: var(--dark); stroke-width: 12; stroke-linecap: round; stroke-dasharray: 0 9.42; }
.medal { fill: var(--light); }
.star { fill: var(--dark); }

.confetti rect { opacity: 0; }

@media (prefers-reduced-motion: no-preference) {
  .confetti rect { animation: burst 1.5s cubic-bezier(0.1, 0.8, 0.3, 1); }
}

@keyframes burst {
  0%, 70% { opacity: 1; }
  to { translate: 210px 0; }
}
