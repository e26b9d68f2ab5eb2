.win-panel { display: flex; gap: 1.25rem; align-items: center; min-height: 7.5rem; }
.prize { flex: 0 0 5.25rem; }
.next { display: grid; flex: 1; gap: 0.35rem; }
h3 { margin: 0; font: 700 1.35rem/1.3 var(--font-heading); }

@media (prefers-reduced-motion: no-preference) {
  .prize { animation: pin-on 0.5s cubic-bezier(0.3, 1.6, 0.5, 1); }
}

@keyframes pin-on { from { scale: 0; rotate: -60deg; } }

@media (height < 36rem), (width < 47rem) and (height < 50rem) {
  .win-panel { display: grid; grid-template: "prize ." 2.5rem "prize ." 2.5rem / auto minmax(0, 1fr); gap: 0.35rem 0.6rem; align-items: stretch; min-height: 0; }
  .prize { grid-area: prize; place-self: start center; width: 2.9rem; }
  .next { display: contents; }
  h3 { grid-area: prize; align-self: end; font-size: 0.95rem; }
  button { height: auto; min-height: 0; }
}
