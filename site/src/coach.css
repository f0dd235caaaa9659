.coach { display: flex; flex: 1 1 340px; align-items: start; gap: 10px; }
button { flex: none; color: var(--faint); }
button[aria-pressed="true"] { background: #ffc85720; color: var(--crust); }
h2 { margin: 0; color: var(--bridge); font-size: 1.2rem; font-weight: 500; }

/* A hint comes and goes during a drag, and mustn't move the bench when it does. */
.hint { min-height: 2lh; margin: 2px 0 0; color: #cfe0f2; }

@media (max-width: 1200px) {
  .hint { min-height: 3lh; }
}

/* A lit lamp keeps its color in a high-contrast theme, so it needs something dark behind it. */
@media (forced-colors: active) {
  button[aria-pressed="true"] { background: var(--panel); }
}
