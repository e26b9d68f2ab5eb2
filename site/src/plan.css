.squares { position: absolute; display: grid; grid-auto-rows: minmax(0, 1fr); touch-action: manipulation; user-select: none; }
[role="row"] { display: grid; grid-auto-flow: column; grid-auto-columns: minmax(0, 1fr); }
[role="gridcell"] { position: relative; cursor: pointer; container-type: size; }
[role="gridcell"]:focus-visible { z-index: 1; outline: 3px solid var(--ink); outline-offset: -2px; box-shadow: 0 0 0 4px #fff; }

.par {
  position: absolute;
  inset: 18%;
  display: grid;
  place-content: center;
  font-size: 42cqh;
  font-weight: 700;
  line-height: 1;
  color: #fff;
  background: #14604c;
  border: 2px solid #7fe0b5;
  border-radius: 50%;
}

/* The scale's own mark leaves it in sight. */
.par.corner { inset: 48% 0 0 48%; font-size: 34cqh; }

@media (hover: hover) {
  [role="gridcell"]:hover { background: #ffffff47; box-shadow: inset 0 0 0 2px #fff; }
}
