hgroup { min-width: 0; }
h2 { margin: 0; font: 700 1.5rem/1.15 var(--font-heading); }
p, dt { margin: 0; font-size: 0.7rem; font-weight: 600; line-height: 1.5; letter-spacing: 0.08em; text-transform: uppercase; color: #7a6448; }

.tally { display: flex; gap: 0.9rem; margin: 0; text-align: center; }
dd { margin: 0; font-size: 1.5rem; font-weight: 700; line-height: 1.15; font-variant-numeric: tabular-nums; }

@media (height < 36rem), (width < 47rem) and (height < 50rem) {
  h2, dd { font-size: 1.15rem; }
  p, dt { letter-spacing: 0.03em; }
  .tally { gap: 0.6rem; }
}
