.raft-switch { color: var(--faint); font-size: 13px; font-weight: 400; }

/* The switch's words take two lines, so that Undo doesn't crowd the hint. */
@media (min-width: 521px) {
  .raft-switch { max-width: 10.5em; line-height: 1.1; }
}
