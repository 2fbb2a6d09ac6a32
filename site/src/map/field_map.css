.frame { position: relative; overflow: hidden; user-select: none; -webkit-user-select: none }

#map {
  position: absolute;
  width: 100%;
  height: 100%;
  outline-offset: -3px;
  cursor: crosshair;
  touch-action: none;
}
#map:not(:focus-visible) { outline: none }
