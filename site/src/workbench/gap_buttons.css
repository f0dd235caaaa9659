.gap {
  position: absolute;
  top: 100%;
  z-index: var(--z-gap-buttons);
  display: flex;
  align-items: center;
  translate: -50% 1px;
  border: 1px solid #ffc85755;
  border-radius: 9px;
  background: var(--night);
  color: var(--crust);
  font-size: 12px;
  line-height: 16px;
  user-select: none;
}
.gap.pinned { z-index: var(--z-pinned-buttons); }
:global(.selected) .gap, .gap:hover { border-color: var(--crust); }

.lost { padding: 0 8px; white-space: nowrap; }

/* A pair has to be about as narrow as pair_width in button_places.stet says. */
.gap button {
  position: relative;
  width: 22px;
  min-width: 0;
  height: 16px;
  min-height: 0;
  padding: 0;
  border: 0;
  border-radius: 8px;
  color: inherit;
  font: 600 15px/16px var(--font-sans);
  text-align: center;
  touch-action: manipulation;
}
.gap button::after { content: ""; position: absolute; inset: -7px -3px; }
.gap button:hover { background: #ffc85733; }
.gap button[aria-disabled="true"] { opacity: 0.35; background: none; cursor: default; }
