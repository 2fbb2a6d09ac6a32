/* The panels have a row above the clearing and a row below it, and the bicycle is kept in between. */
.frame {
  container: map / size;
  position: relative;
  display: grid;
  grid-template: minmax(0, auto) 1fr auto / minmax(0, 1fr);
  overflow: hidden;
  user-select: none;
  -webkit-user-select: none;
}

#map {
  position: absolute;
  width: 100%;
  height: 100%;
  outline-offset: -3px;
  cursor: grab;
  touch-action: none;
}
#map:not(:focus-visible) { outline: none }
#map.steered { cursor: crosshair }

.instruments, .zoom { position: relative; display: flex; gap: 0.35rem; margin: 0.75rem }
.instruments { align-items: start; justify-content: space-between; margin-bottom: 0; pointer-events: none }
.zoom { justify-self: end; margin-top: 0 }
.zoom button { background: var(--paper); box-shadow: 0 1px 5px #0005 }

@container map (max-height: 20rem) {
  .instruments, .zoom { margin-inline: 0.35rem }
  .instruments { margin-top: 0.35rem }
  .zoom { margin-bottom: 0.35rem }
}
