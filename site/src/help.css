.help { width: min(46rem, 100vw - 1.5rem); max-width: none; }
h2 { outline: none; }

.lessons { display: grid; grid-template-columns: repeat(3, 1fr); gap: 1rem; }
figure { display: grid; gap: 0.5rem; align-content: start; margin: 0; }
figcaption { font-size: 0.9rem; color: inherit; }
svg { display: block; width: 100%; border-radius: 0.5rem; }

.legend { display: grid; grid-template-columns: 2.5rem 3fr 2.5rem 2fr; gap: 0.5rem; align-items: center; }
.legend p { margin: 0; font-size: 0.9rem; color: inherit; }

.notes { display: grid; grid-template-columns: 3fr 2fr; gap: 1.5rem; padding-top: 1rem; font-size: 0.85rem; border-top: 2px dashed #e3d3b0; }
ul { display: grid; gap: 0.35rem; align-content: start; margin: 0; padding-left: 1.1rem; }

@media (width < 36rem) {
  .lessons, .notes { grid-template-columns: 1fr; }
  .legend { grid-template-columns: 2.5rem 1fr; }
  figure { grid-template-columns: 9rem 1fr; gap: 0.9rem; align-items: center; }
}
