.indent { flex: none; }
.caption {
  display: grid;
  margin: 0;
  padding: 0 10px;
  color: var(--faint);
  font-size: 12px;
  line-height: 15px;
  user-select: none;
}
.caption.before { text-align: right; }
.indent, .caption { transition: width 0.15s ease-out; }

/* Above its core, a caption stays in the frame however the bench is scrolled. */
.indent.above { flex-shrink: 1; }
.caption.above { position: sticky; left: 0; right: 0; flex: none; padding: 0 2px; }

/* It's lifted to the top of its room. Its two lines already reach a pixel above the tube. */
.caption.above { translate: 0 calc(1px - var(--caption-room)); }

:global(.selected) .caption b { color: #fff; }
.line { display: flex; flex-wrap: wrap; gap: 0 10px; }
.before .line { justify-content: end; }
.raft, .loose-score { color: var(--link); }
.score.good { color: var(--bridge); }
.line .bad { color: var(--clash); }
