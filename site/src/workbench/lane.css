.lane { position: absolute; left: 0; right: 0; display: flex; align-items: center; transition: top 0.25s; }

.handle {
  position: absolute;
  top: -5px;
  bottom: -3px;
  cursor: grab;
  touch-action: none;
  border-radius: 7px;
}
/* The focus shouldn't land under the ruler and the chart. */
.handle, .gap button { scroll-margin: 165px 0 25px; }
.handle:active { cursor: grabbing; }
.handle[aria-readonly="true"] { cursor: pointer; touch-action: auto; }
.handle:focus-visible { outline: 2px solid #fff8; outline-offset: 2px; }

.indent { flex: none; }
.caption {
  display: grid;
  margin: 0;
  padding: 0 10px;
  color: var(--faint);
  font-size: 12px;
  line-height: 15px;
  user-select: none;
}
.caption.before { text-align: right; }
.indent, .caption { transition: width 0.15s ease-out; }

/* Above its core, a caption stays in the frame however the bench is scrolled. */
.cramped .indent { flex-shrink: 1; }
.cramped .caption { position: sticky; left: 0; right: 0; flex: none; padding: 0 2px; translate: 0 -38px; }

.selected .caption b { color: #fff; }
.line { display: flex; flex-wrap: wrap; gap: 0 10px; }
.before .line { justify-content: end; }
.raft, .loose-score { color: var(--link); }
.score.good { color: var(--bridge); }
.line .bad { color: var(--clash); }

.gap {
  position: absolute;
  top: 100%;
  z-index: 1;
  display: flex;
  align-items: center;
  translate: -50% 1px;
  border: 1px solid #ffc85755;
  border-radius: 9px;
  background: var(--night);
  color: var(--crust);
  font-size: 12px;
  line-height: 16px;
  user-select: none;
}
/* The margin round a neighbor's button mustn't take the next press. */
.gap.pinned { z-index: 2; }
.selected .gap, .gap:hover { border-color: var(--crust); }

.lost { padding: 0 8px; white-space: nowrap; }

.gap button {
  position: relative;
  width: 22px;
  min-width: 0;
  height: 16px;
  min-height: 0;
  padding: 0;
  border: 0;
  border-radius: 8px;
  color: inherit;
  font: 600 15px/16px var(--font-sans);
  text-align: center;
  touch-action: manipulation;
}
.gap button::after { content: ""; position: absolute; inset: -7px -3px; }
.gap button:hover { background: #ffc85733; }
.gap button[aria-disabled="true"] { opacity: 0.35; background: none; cursor: default; }
