.controls { display: flex; gap: 1rem; align-items: center; justify-content: space-between; }

.pad {
  display: grid;
  grid-template: ". up ." 3.25rem "left down right" 3.25rem / 3.25rem 3.25rem 3.25rem;
  gap: 0.4rem;
}

.pad button {
  height: auto;
  padding: 0;
  font-size: 1.5rem;
  color: var(--ink);
  background: var(--cheese);
  border: 2px solid var(--ink);
  border-radius: 0.9rem;
  box-shadow: 0 3px var(--ink);
  touch-action: manipulation;
}

.pad button:hover { background: #ffe27f; }
.pad button:active { translate: 0 2px; box-shadow: 0 1px var(--ink); }
.pad button.shut { color: #8b7a62; background: #eee2c6; }
.pad button.hinted { color: #fff; background: #1f7a63; }
.pad :global(svg) { width: 1.6rem; height: 1.6rem; fill: currentColor; }

.to-up { grid-area: up; }
.to-right { grid-area: right; }
.to-down { grid-area: down; }
.to-left { grid-area: left; }
.to-right :global(svg) { rotate: 90deg; }
.to-down :global(svg) { rotate: 180deg; }
.to-left :global(svg) { rotate: 270deg; }

.tools { display: grid; flex: 0 1 8.5rem; gap: 0.3rem; }
.tools button { justify-content: start; touch-action: manipulation; }

@media (height < 36rem), (width < 47rem) and (height < 50rem) {
  .controls { gap: 0.6rem; }
  .pad { flex: 0 1 10.5rem; grid-template: ". up ." 2.5rem "left down right" 2.5rem / 1fr 1fr 1fr; gap: 0.35rem 0.25rem; }
  .pad button { min-height: 0; border-radius: 0.7rem; }
  .tools { flex: 0 1 9rem; grid-template: 2.5rem 2.5rem / 1fr 1fr; gap: 0.35rem 0.25rem; }
  .tools button { flex-direction: column; justify-content: center; gap: 0; height: auto; min-height: 0; padding: 0; font-size: 0.8rem; line-height: 1.2; }
  .tools button:last-child { grid-column: span 2; }
}
