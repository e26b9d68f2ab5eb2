hgroup { min-width: 0; }
h2 { margin: 0; font: 700 1.5rem/1.15 var(--font-heading); }
p, dt { margin: 0; font-size: 0.7rem; font-weight: 600; line-height: 1.5; letter-spacing: 0.08em; text-transform: uppercase; color: #7a6448; }

.tally { display: flex; gap: 0.9rem; margin: 0; text-align: center; }
dd { margin: 0; font-size: 1.5rem; font-weight: 700; line-height: 1.15; font-variant-numeric: tabular-nums; }

.standing { display: flex; gap: 0.6rem; align-items: center; }
.standing button { min-height: 2.5rem; padding-inline: 0.75rem; touch-action: manipulation; }
.prize { flex: none; width: 1.6rem; }

/* This hangs from the heading's edge, under the counts, so that nothing moves when it appears. */
.helped {
  position: absolute;
  right: 0.6rem;
  bottom: -0.35rem;
  z-index: 1;
  padding: 0 0.5rem;
  font-size: 0.75rem;
  line-height: 1rem;
  color: #fff;
  background: #8a4a1c;
  border-radius: 0.5rem;
}

@media (height < 36rem), (width < 47rem) and (height < 50rem) {
  h2, dd { font-size: 1.15rem; }
  p, dt { letter-spacing: 0.03em; }
  .tally { gap: 0.6rem; }

  /* The builder has no word of a hint to leave room for. */
  .standing { gap: 0.45rem; margin: 0.2rem -0.2rem -0.35rem 0; }
  .standing button { padding-inline: 0.55rem; }
}
