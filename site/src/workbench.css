.workbench { display: flex; flex-wrap: wrap; gap: 0.25rem; }
.picks, .edits { display: grid; grid-auto-rows: 3.25rem; }
.picks { flex: 4 0 10rem; grid-template-columns: repeat(4, minmax(0, 1fr)); }
.edits { flex: 3 0 7.5rem; grid-template-columns: repeat(3, minmax(0, 1fr)); }
.undo { grid-column: span 2; }

/* The gaps are clear borders, so that on the narrowest screen a finger still has all 40 pixels. */
button {
  flex-direction: column;
  gap: 0;
  height: auto;
  min-height: 0;
  min-width: 0;
  padding: 0;
  font-size: 0.72rem;
  line-height: 1.2;
  color: var(--ink);
  background: #eee2c6 padding-box;
  border: 1px solid transparent;
  border-radius: 0.6rem;
  box-shadow: none;
  touch-action: manipulation;
}

button:hover { background-color: #e6d6b0; }
button:focus-visible { z-index: 1; }
button[aria-pressed="true"] { background-color: var(--cheese); box-shadow: inset 0 0 0 2px var(--ink); }
.picks svg { width: 100%; height: 100%; }
.picks button { padding: 0.1rem; font-size: 1.3rem; }

@media (height < 36rem), (width < 47rem) and (height < 50rem) {
  .picks, .edits { grid-auto-rows: 2.6rem; }
}

/* Beside the market on a phone, seven columns of 40 pixels need the desk's padding too. */
@media (orientation: landscape) and (width < 47rem) {
  .workbench { margin-inline: -0.4rem; gap: 0; }
}

@media (orientation: landscape) and (width >= 47rem) and (height >= 48rem) {
  .workbench { gap: 0.6rem; }
  .picks, .edits { flex-basis: 100%; }
  .picks { grid-auto-rows: 3.75rem; gap: 0.15rem; }
  .edits { grid-template-columns: repeat(5, minmax(0, 1fr)); gap: 0.15rem; }
  .edits button { font-size: 0.85rem; }
  .undo { grid-column: auto; }
}
