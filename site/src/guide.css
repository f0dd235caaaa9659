.legend {
  display: flex;
  flex-wrap: wrap;
  gap: 6px 20px;
  margin: 10px 4px 0;
  padding: 0;
  color: var(--faint);
  font-size: 12px;
  list-style: none;
}
.legend li { display: flex; align-items: center; gap: 7px; margin: 0; }
.legend i { width: 24px; height: 14px; border-radius: 3px; }

.stripes { background: linear-gradient(90deg, #1b4a70 3px, #fff 0 13px, #1b4a70 0 18px, #fff 0 20px, #1b4a70 0); }
.ash { background: linear-gradient(90deg, #d9622b 50%, #9d5cf0 0); }
.crust { background: linear-gradient(90deg, #1b4a70 10px, var(--crust) 0 14px, #1b4a70 0); }
.tied { border: 2px solid var(--bridge); background: #1b4a70; }
.linked { border: 2px dashed var(--link); background: #1b4a70; }

ol { display: grid; gap: 10px; margin: 14px 0; padding-left: 1.3em; }
ol b { color: var(--crust); }
footer { display: flex; justify-content: end; }

/* The button has the focus, and would otherwise scroll a short window past the heading. */
footer { position: sticky; bottom: 0; background: var(--panel); box-shadow: 0 12px 0 18px var(--panel); }
