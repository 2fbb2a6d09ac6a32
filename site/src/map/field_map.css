.frame { position: relative; overflow: hidden; user-select: none; -webkit-user-select: none }

#map {
  position: absolute;
  width: 100%;
  height: 100%;
  outline-offset: -3px;
  cursor: grab;
  touch-action: none;
}
#map:not(:focus-visible) { outline: none }
#map.steered { cursor: crosshair }

.zoom { position: absolute; right: 0.75rem; bottom: 0.75rem; display: flex; gap: 0.35rem }
.zoom button { background: var(--paper); box-shadow: 0 1px 5px #0005 }
