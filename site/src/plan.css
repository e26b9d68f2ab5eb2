.squares { position: absolute; display: grid; grid-auto-rows: minmax(0, 1fr); touch-action: manipulation; user-select: none; }
[role="row"] { display: grid; grid-auto-flow: column; grid-auto-columns: minmax(0, 1fr); }
[role="gridcell"] { position: relative; border-radius: 10%; cursor: pointer; }

@media (hover: hover) {
  [role="gridcell"]:hover { background: #ffffff47; box-shadow: inset 0 0 0 2px #fff; }
}
