.tour { grid-area: tour; display: grid; grid-template-columns: repeat(6, 1fr); gap: 0.6rem; margin-top: 1rem; }

a {
  position: relative;
  display: grid;
  place-content: center;
  height: 2.75rem;
  font-weight: 700;
  color: var(--ink);
  text-decoration: none;
  background: #e6dac0;
  border-radius: 0.7rem;
}

a.rainy { background: #b4cad6; }
a:hover { filter: brightness(1.1); }
a[aria-current] { background: var(--cheese); box-shadow: 0 0 0 2px var(--night), 0 0 0 4px var(--cheese); }
a:focus-visible { outline: 3px solid #fff; outline-offset: 2px; }
.prize { position: absolute; top: -0.35rem; right: -0.35rem; width: 1.45rem; filter: drop-shadow(0 1px 1px #0007); }
