.board {
  --cell: calc((100cqw - 1.75rem) / var(--columns));
  container-type: inline-size;
  display: grid;
  grid-template-columns: 1.75rem repeat(var(--columns), minmax(0, 1fr));
  direction: ltr;
  user-select: none;
}

.axis { color: var(--land-ink); font-size: min(0.75rem, var(--cell) * 0.5); white-space: nowrap }
.axis.real { padding-top: 0.2rem; text-align: center }
.axis.imaginary { grid-column: 1; place-self: center end; padding-right: 0.3rem }

.cell {
  position: relative;
  display: grid;
  place-items: center;
  width: auto;
  min-width: 0;
  height: auto;
  min-height: 0;
  margin: 1px;
  padding: 0;
  aspect-ratio: 1;
  border-radius: 14%;
  background-color: var(--land);
  color: var(--land-ink);
  font-size: min(0.95rem, var(--cell) * 0.27);
  line-height: 1;
  transition: background-color 0.5s;
}
.cell.origin, .cell.unit { background-color: transparent; box-shadow: inset 0 0 0 1px var(--land) }
.cell.tied { background-image: var(--hatching) }
.cell.owned { background-color: var(--seat-tint); color: var(--seat) }
.cell.largest { background-color: var(--seat); color: var(--on-seat) }
.cell.owned:not(.prime)::before { content: var(--mark); font-size: calc(var(--cell) * 0.24); opacity: 0.7 }

.number { position: absolute; inset: 7%; display: grid; place-content: center; border-radius: 50% }
.free .number { background: var(--card); color: var(--foreground); box-shadow: 0 0 0 1px var(--land-ink) }
.wild .number { border: 1px dashed var(--land-ink) }
.owned .number { color: var(--foreground); box-shadow: 0 0 0 1.5px var(--seat) }
.largest .number { color: var(--on-seat); box-shadow: 0 0 0 1.5px var(--on-seat) }
.latest .number { box-shadow: 0 0 0 2.5px var(--foreground); animation: land 0.6s }

/* Where the numbers would be too small to read, the axes have to do. */
@container (max-width: 30rem) {
  .board.crowded .prime .number > span { display: none }
  .board.crowded .prime .number { inset: 20% }
  .crowded .origin, .crowded .unit { font-size: calc(var(--cell) * 0.5) }
}

.change { position: absolute; inset: 0; border-radius: inherit }
.gained { border: 2px dashed var(--seat); background: color-mix(in oklab, var(--seat) 22%, var(--card)) }
.levelled { border: 2px dashed var(--land-ink); background: var(--hatching), var(--land) }

.cell.related:not(:has(.change)) { box-shadow: inset 0 0 0 2px var(--foreground) }
.cell:hover { z-index: 1; outline: 2px solid var(--land-ink); outline-offset: 0 }
.cell[aria-pressed=true] { z-index: 2; outline: 3px solid var(--foreground); outline-offset: 0 }

@keyframes land { from { scale: 1.6; opacity: 0 } }
@media (prefers-reduced-motion) { .cell, .latest .number { transition: none; animation: none } }
