.handle {
  position: absolute;
  top: -5px;
  bottom: -3px;
  cursor: grab;
  touch-action: none;
  border-radius: 7px;
}
.handle:active { cursor: grabbing; }
.handle[aria-readonly="true"] { cursor: pointer; touch-action: auto; }
.handle:focus-visible { outline: 2px solid #fff8; outline-offset: 2px; }
