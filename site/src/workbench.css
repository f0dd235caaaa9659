.bench-scroller { position: relative; overflow-x: clip; padding: 0 4px; }

/* The head can only stick to what scrolls, so a frame that scrolls sideways scrolls down too. It has
   to fit in the window, or the page would scroll the head away. */
.bench-scroller.cramped { overflow: auto; max-height: clamp(100svh - 140px, 490px, 100svh - 40px); }

/* On the narrowest phones it spreads into the margins, since the longest core takes 351 pixels. */
.bench-scroller { margin-inline: clamp(-12px, (100% - 352px) / 2, 0px); }

.bench { position: relative; }
#bench { position: absolute; inset: 0; width: 100%; height: 100%; }
#head { position: sticky; top: 0; z-index: 3; display: block; width: 100%; background: var(--panel); }

.welcome {
  position: absolute;
  top: 270px;
  right: 12px;
  left: 12px;
  max-width: 31rem;
  margin: 0 auto;
  color: var(--faint);
  text-align: center;
  text-wrap: balance;
}
.cramped .welcome { top: 330px; }
.welcome b { display: block; margin-bottom: 6px; color: #e6f1fb; font: 400 1.4rem/1.25 var(--font-heading); }

.sled-sign { position: relative; z-index: 4; display: flex; align-items: start; justify-content: end; height: 0; }
.sled-sign.left { justify-content: start; }
.sled-sign button {
  width: auto;
  min-height: 0;
  margin-top: -5px;
  padding: 0 8px;
  border-radius: 6px;
  background: #e5383b;
  box-shadow: 0 0 6px 4px var(--panel);
  color: #fff;
  font: 600 12px/24px var(--font-sans);
}
