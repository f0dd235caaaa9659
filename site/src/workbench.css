.bench-scroller { overflow-x: auto; padding: 0 4px; }
.bench { position: relative; }
canvas { position: absolute; inset: 0; width: 100%; height: 100%; }
