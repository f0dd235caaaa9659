.bench-scroller { position: relative; overflow-x: auto; padding: 0 4px; }
.bench { position: relative; }
canvas { position: absolute; inset: 0; width: 100%; height: 100%; }

.welcome {
  position: absolute;
  top: 270px;
  right: 12px;
  left: 12px;
  max-width: 31rem;
  margin: 0 auto;
  color: var(--faint);
  text-align: center;
  text-wrap: balance;
}
.welcome b { display: block; margin-bottom: 6px; color: #e6f1fb; font: 400 1.4rem/1.25 var(--font-heading); }

.raft-switch { color: var(--faint); font-size: 13px; font-weight: 400; }
