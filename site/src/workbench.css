.bench { position: relative; }

/* It lies over the empty lanes, just below the two opening cores. */
.welcome {
  position: absolute;
  top: 270px;
  right: 12px;
  left: 12px;
  max-width: 31rem;
  margin: 0 auto;
  color: var(--faint);
  text-align: center;
  text-wrap: balance;
}
:global(.cramped) .welcome { top: 330px; }
.welcome b { display: block; margin-bottom: 6px; color: #e6f1fb; font: 400 1.4rem/1.25 var(--font-heading); }
