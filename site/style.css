@import "stet/look";

@palette { color: #5eb4ea; gray: cool }

:root {
  --font-heading: "Iowan Old Style", "Palatino Linotype", Georgia, "Liberation Serif", serif;

  /* The canvases have these in src/paint/colors.stet. */
  --bridge: #5eeab4;
  --link: #4da6ff;
  --clash: #ff6b7d;
  --crust: #ffc857;

  --night: #07111f;
  --panel: #0d1c30;
  --edge: #9cc8ff22;
  --faint: #9db4cc;
}

html, body { background: var(--night); }

main {
  display: grid;
  grid-template-columns: clamp(300px, 31%, 440px) minmax(0, 1fr);
  align-items: start;
  gap: 14px;
  max-width: 1500px;
  margin: 0 auto;
  padding: 14px 18px 24px;
  background: none;
}

main > header { grid-column: 1 / -1; display: flex; flex-wrap: wrap; align-items: center; gap: 8px 16px; }
main > header hgroup { margin-right: auto; }
main > header p { margin: 0; color: var(--faint); }
h1 { margin: 0; font-size: 1.75rem; font-weight: 500; letter-spacing: 0; }

main > header button:not(.primary) { border-color: var(--edge); background: var(--panel); }

dialog { border: 1px solid var(--edge); background: var(--panel); }
dialog input:not([type="radio"]) { background: var(--night); }
dialog button:not(.primary) { background: #24466b; }
dialog h2 { font-family: var(--font-heading); font-size: 1.4rem; font-weight: 500; }

.panel {
  min-width: 0;
  padding: 12px;
  border: 1px solid var(--edge);
  border-radius: 14px;
  background: var(--panel);
}

.notebook {
  display: flex;
  flex-wrap: wrap;
  align-items: start;
  gap: 10px 20px;
  margin-bottom: 12px;
  padding: 2px 4px 12px;
  border-bottom: 1px solid var(--edge);
}

.tools { display: grid; gap: 10px; }
.moving { display: flex; align-items: center; gap: 8px; }

.site { position: sticky; top: 14px; padding: 0; overflow: hidden; }

@media (max-width: 860px) {
  main { grid-template-columns: minmax(0, 1fr); padding: 12px 10px 24px; }
  .site { position: static; width: 100%; max-width: 440px; margin: 0 auto; }
}

@media (max-width: 520px) {
  .valley-name { width: 100%; }

  /* This leaves the bench its 352 pixels in frame.css. */
  .panel:not(.site) { margin-inline: clamp(-7px, (100% - 354px) / 2, 0px); }
}

/* A high-contrast theme can't recolor a canvas, and would wipe out what speaks by color alone. So
   these keep their colors, and bring the panel's with them to stand on. */
@media (forced-colors: active) {
  .bench-scroller, .legend i, .pips, .stars { forced-color-adjust: none; }
  .bench-scroller, .pips, .stars { background: var(--panel); }
  .bench-scroller, .legend i, .pips, .stars { border-radius: 3px; box-shadow: 0 0 0 3px var(--panel); }
}
