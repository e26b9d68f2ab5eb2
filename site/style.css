@import "stet/look";

@palette { color: #1f7a63; gray: warm }

:root {
  --ink: #3a261b;
  --cheese: #ffd54a;
  --paper: #fff8ea;
  --night: #17372f;
  --font-heading: "Iowan Old Style", "Palatino Linotype", Georgia, "Liberation Serif", serif;
  --radius: 0.75rem;
}

html, body { background: var(--night); }

.page {
  min-height: 100dvh;
  color: var(--ink);
  background: radial-gradient(circle at 40% 45%, #27564a, var(--night) 75%);
  outline: none;
}

/* A scalloped awning hangs along the top of the window. */
.page::before {
  content: "";
  display: block;
  height: 1.5rem;
  background: repeating-linear-gradient(90deg, #d6453d 0 2.5rem, var(--paper) 0 5rem);
  mask: radial-gradient(1.25rem 0.9rem at 50% 0.55rem, #000 96%, #0000) 0 0 / 2.5rem 100%,
    linear-gradient(#000 0.6rem, #0000 0);
}

.masthead, main {
  --board-size: clamp(20rem, min(100dvh - 7.25rem, 100vw - 26.5rem), 54rem);
  box-sizing: content-box;
  max-width: calc(var(--board-size) + 24.5rem);
  margin: 0 auto;
  padding: 0 1rem;
}

main {
  display: grid;
  grid-template: "stage heading" auto "stage desk" 1fr "stage tour" auto / var(--board-size) 1fr;
  column-gap: 1.5rem;
  padding-bottom: 1rem;
}

.stage { grid-area: stage; position: relative; align-self: start; aspect-ratio: 1; }
.board { display: block; width: 100%; border-radius: 3.5%; box-shadow: 0 0.75rem 2rem #0006; touch-action: none; user-select: none; }
.board.aiming { cursor: pointer; }

.heading, .desk { min-width: 0; padding: 1rem 1.25rem; background: var(--paper); }
.heading { grid-area: heading; position: relative; display: flex; gap: 0.75rem; align-items: center; justify-content: space-between; border-radius: 1.25rem 1.25rem 0 0; border-bottom: 2px dashed #e3d3b0; }
.desk { grid-area: desk; display: flex; flex-direction: column; gap: 1rem; justify-content: space-evenly; border-radius: 0 0 1.25rem 1.25rem; }

/* In a narrow or upright window, the panel wraps round the market, which gets the height that's left. */
@media (width < 47rem), (orientation: portrait) {
  .masthead, main { max-width: clamp(25rem, 100dvh - 28rem, 44rem); padding-inline: 0.5rem; }
  main { --board-size: calc(100dvh - 28rem); grid-template: "heading" "stage" "desk" "tour" / minmax(0, 1fr); row-gap: 0.5rem; }
  .stage { justify-self: center; width: clamp(min(19rem, 100%), var(--board-size), 100%); }
  .heading, .desk { padding: 0.5rem 0.9rem; border: 0; border-radius: 0.9rem; }
  .board { box-shadow: none; }
  .heading { min-height: 3.75rem; padding-block: 0.25rem 0.7rem; }
  .desk { gap: 0.25rem; min-height: 14rem; padding-bottom: 0.8rem; }
}

/* A short screen has a tighter panel. The sheets of the views in it have this same query. */
@media (height < 36rem), (width < 47rem) and (height < 50rem) {
  main { --board-size: calc(100dvh - 21rem); row-gap: 0.4rem; }
  .heading { min-height: 3.25rem; padding: 0.15rem 0.6rem 0.7rem; }
  .desk { gap: 0.25rem; min-height: 0; padding: 0.4rem 0.5rem 0.5rem; }
}

/* A phone on its side has no height to spare. */
@media (orientation: landscape) and (width >= 35.5rem) and ((height < 36rem) or (width < 47rem)) {
  .page::before { display: none; }
  .masthead, main { --board-size: min(100dvh - 3.75rem, 100vw - 19.5rem); max-width: calc(var(--board-size) + 24.5rem); }
  main { grid-template: "stage heading" auto "stage desk" 1fr "tour tour" auto / var(--board-size) minmax(0, 1fr); gap: 0 0.5rem; }
  .stage { width: 100%; }
  .board { box-shadow: none; }
  .heading { border-radius: 0.9rem 0.9rem 0 0; }
  .desk { border-radius: 0 0 0.9rem 0.9rem; }
}

.setting-up { display: grid; place-content: center; justify-items: center; height: 100%; color: var(--paper); background: #0002; border-radius: 3.5%; }
.setting-up svg { width: 6rem; margin-bottom: 0.75rem; }

@media (prefers-reduced-motion: no-preference) {
  .setting-up svg { animation: bounce 0.4s ease-out infinite alternate; }
}

@keyframes bounce { to { translate: 0 -1.25rem; } }

dialog { color: var(--ink); background: var(--paper); }
dialog h2 { font: 700 1.7rem/1.2 var(--font-heading); }
