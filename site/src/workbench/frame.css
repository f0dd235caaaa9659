.bench-scroller { position: relative; overflow-x: clip; }

/* The head can only stick to what scrolls, so a frame that scrolls sideways scrolls down too. It has
   to fit in the window, or the page would scroll the head away. */
.bench-scroller.cramped {
  overflow: auto;
  max-height: clamp(
    100svh - var(--usual-space-by-frame),
    var(--wanted-frame-height),
    100svh - var(--least-space-by-frame)
  );
}

/* On the narrowest phones it spreads into its panel's padding. */
.bench-scroller { margin-inline: clamp(-1 * var(--panel-padding), (100% - var(--narrowest-frame)) / 2, 0px); }

.sled-sign {
  position: relative;
  z-index: var(--z-sled-sign);
  display: flex;
  align-items: start;
  justify-content: end;
  height: 0;
}
.sled-sign.left { justify-content: start; }
.sled-sign button {
  width: auto;
  min-height: 0;
  margin-top: -5px;
  padding: 0 8px;
  border-radius: 6px;
  background: #e5383b;
  box-shadow: 0 0 6px 4px var(--panel);
  color: #fff;
  font: 600 12px/24px var(--font-sans);
}
