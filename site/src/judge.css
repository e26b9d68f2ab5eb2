.judge { display: flex; gap: 0.9rem; align-items: center; min-height: 10rem; }
.portrait { flex: 0 0 5.5rem; }

.speech {
  position: relative;
  flex: 1;
  margin: 0;
  padding: 0.7rem 0.85rem;
  font: 1.05rem/1.3 var(--font-heading);
  background: #fff;
  border: 2px solid var(--ink);
  border-radius: 1rem;
}

/* The bubble's tail. */
.speech::before {
  content: "";
  position: absolute;
  top: calc(50% - 0.4rem);
  left: calc(-0.4rem - 1px);
  width: 0.8rem;
  height: 0.8rem;
  background: inherit;
  border: inherit;
  border-width: 0 0 2px 2px;
  rotate: 45deg;
}

@media (width < 47rem), (height < 36rem), (orientation: portrait) {
  .judge { min-height: 6.25rem; }
  .portrait { flex-basis: 3.75rem; }
  .speech { padding: 0.45rem 0.7rem; font-size: 0.95rem; line-height: 1.25; }
}

@media (height < 36rem), (width < 47rem) and (height < 50rem) {
  .judge { gap: 0.6rem; min-height: 5.25rem; }
  .portrait { flex-basis: 2.75rem; }
  .speech { padding: 0.3rem 0.5rem; font-size: 0.875rem; line-height: 1.2; border-radius: 0.75rem; }
}
