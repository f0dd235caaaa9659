canvas { display: block; width: 100%; cursor: crosshair; }

.controls {
  display: grid;
  grid-template-columns: auto minmax(0, 1fr);
  align-items: center;
  gap: 10px 14px;
  padding: 12px;
}
.controls input { width: 100%; accent-color: var(--crust); }

.drill, .supply { grid-column: 1 / -1; }
.drill { min-height: 42px; border: 0; background: var(--crust); color: #241700; font-weight: 600; }
.drill:hover:enabled { background: #ffd884; }
.drill:disabled { background: #9cc8ff18; color: var(--faint); opacity: 1; }

.supply { display: flex; justify-content: space-between; align-items: center; margin: 0; color: var(--faint); }
.pips { display: flex; gap: 4px; }
.pips i { width: 7px; height: 18px; border: 1px solid #9cc8ff55; border-radius: 3px; }
.pips i.full { border-color: var(--crust); background: var(--crust); }

.segmented { background: var(--night); }
.segmented button { color: var(--faint); }
.segmented button[aria-pressed="true"] { background: #24466b; color: #fff; }
