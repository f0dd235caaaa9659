form { display: flex; flex: none; flex-direction: row; align-items: center; gap: 8px; }
input { width: 6.5em; background: var(--night); font-variant-numeric: tabular-nums; }
form button { margin: 0; border-color: #9cc8ff44; background: #24466b; }
form.ready input { border-color: var(--bridge); }
form.ready button { background: var(--bridge); color: #03261a; box-shadow: 0 0 18px #5eeab466; }

.outcome { display: flex; flex: 1 1 420px; align-items: center; gap: 20px; outline: none; }
.medal { display: grid; justify-items: center; padding: 0 6px; }
.medal strong { color: var(--bridge); font: 500 3rem/1 var(--font-heading); }
.wrong .medal strong { color: var(--clash); }

.stars { display: flex; color: #9cc8ff2a; font-size: 1.6rem; line-height: 1.2; }
.stars .won { color: var(--crust); animation: win 0.5s backwards; }
.stars .won:nth-child(2) { animation-delay: 0.25s; }
.stars .won:nth-child(3) { animation-delay: 0.5s; }

@keyframes win { from { scale: 2.5; opacity: 0; } }
@media (prefers-reduced-motion: reduce) { .stars .won { animation: none; } }

h2 { margin: 0; font-size: 1.3rem; font-weight: 500; }
p { margin: 3px 0 0; color: #cfe0f2; }
.cargo { color: var(--faint); font: italic 1.02rem/1.35 var(--font-heading); }
