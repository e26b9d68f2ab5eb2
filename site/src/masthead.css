.masthead { display: flex; gap: 0.25rem; align-items: center; height: 4.25rem; }
h1 { margin: 0 auto 0 0; font: italic 700 2.1rem/1 var(--font-heading); color: var(--cheese); white-space: nowrap; }
button { min-width: 2.5rem; padding-inline: 0.7rem; color: var(--paper); background: #ffffff14; }
button:hover { background: #ffffff2e; }
button:focus-visible { outline: 2px solid #fff; }

@media (width < 58rem), (height < 36rem), (orientation: portrait) {
  span { display: none; }
}

@media (width < 47rem), (height < 36rem), (orientation: portrait) {
  .masthead { height: 3.25rem; gap: 0.15rem; }
  h1 { font-size: clamp(1rem, 5.1vw, 1.7rem); }
  button { padding: 0; }
}
