@import "stet/look";

@palette { color: #5eb4ea; gray: cool }

:root {
  --font-heading: "Iowan Old Style", "Palatino Linotype", Georgia, "Liberation Serif", serif;

  /* The canvases have these in src/paint/colors.stet. */
  --bridge: #5eeab4;
  --link: #4da6ff;
  --clash: #ff6b7d;
  --crust: #ffc857;

  --night: #07111f;
  --panel: #0d1c30;
  --edge: #9cc8ff22;
  --faint: #9db4cc;
}

/* The bench's measurements that only style sheets use. The rest are in src/workbench/geometry.stet. */
:root {
  --panel-padding: 12px;
  --panel-border: 1px;

  /* The longest core is 27 columns of 13 pixels, which is 351, and the frame has to show it whole. */
  --narrowest-frame: 352px;

  /* A cramped frame usually leaves this much of the window's height for the hint and the tools. */
  --usual-space-by-frame: 140px;

  /* But it takes from that to show the head and four lanes, which are 486 pixels, without scrolling. */
  --wanted-frame-height: 490px;

  /* It always leaves this much, so that it's easy to bring all of it into the window. */
  --least-space-by-frame: 40px;

  /* What lies over what. − and + are over the handles, and a pinned pair is over the others, so that
     the margin round a neighbor's button can't take the next press. They all scroll under the head,
     and the sled's sign stands on that. */
  --z-gap-buttons: 1;
  --z-pinned-buttons: 2;
  --z-head: 3;
  --z-sled-sign: 4;
}

html, body { background: var(--night); }

main {
  display: grid;
  grid-template-columns: clamp(300px, 31%, 440px) minmax(0, 1fr);
  align-items: start;
  gap: 14px;
  max-width: 1500px;
  margin: 0 auto;
  padding: 14px 18px 24px;
  background: none;
}

main > header { grid-column: 1 / -1; display: flex; flex-wrap: wrap; align-items: center; gap: 8px 16px; }
main > header hgroup { margin-right: auto; }
main > header p { margin: 0; color: var(--faint); }
h1 { margin: 0; font-size: 1.75rem; font-weight: 500; letter-spacing: 0; }

main > header button:not(.primary) { border-color: var(--edge); background: var(--panel); }

dialog { border: 1px solid var(--edge); background: var(--panel); }
dialog input:not([type="radio"]) { background: var(--night); }
dialog button:not(.primary) { background: #24466b; }
dialog h2 { font-family: var(--font-heading); font-size: 1.4rem; font-weight: 500; }

.panel {
  min-width: 0;
  padding: var(--panel-padding);
  border: var(--panel-border) solid var(--edge);
  border-radius: 14px;
  background: var(--panel);
}

.notebook {
  display: flex;
  flex-wrap: wrap;
  align-items: start;
  gap: 10px 20px;
  margin-bottom: 12px;
  padding: 2px 4px 12px;
  border-bottom: 1px solid var(--edge);
}

.tools { display: grid; gap: 10px; }
.moving { display: flex; align-items: center; gap: 8px; }

.site { position: sticky; top: 14px; padding: 0; overflow: hidden; }

@media (max-width: 860px) {
  main { grid-template-columns: minmax(0, 1fr); padding: 12px 10px 24px; }
  .site { position: static; width: 100%; max-width: 440px; margin: 0 auto; }
}

@media (max-width: 520px) {
  .valley-name { width: 100%; }

  /* The bench's panel spreads into the page's margins, until the frame fits inside its border. Seven
     pixels at each side are enough for that in a window of 360. */
  .panel:not(.site) {
    margin-inline: clamp(-7px, (100% - var(--narrowest-frame)) / 2 - var(--panel-border), 0px);
  }
}

/* A high-contrast theme can't recolor a canvas, and would wipe out what speaks by color alone. So
   these keep their colors, and bring the panel's with them to stand on. */
@media (forced-colors: active) {
  .bench-scroller, .legend i, .pips, .stars { forced-color-adjust: none; }
  .bench-scroller, .pips, .stars { background: var(--panel); }
  .bench-scroller, .legend i, .pips, .stars { border-radius: 3px; box-shadow: 0 0 0 3px var(--panel); }
}
