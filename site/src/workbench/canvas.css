#bench { position: absolute; inset: 0; width: 100%; height: 100%; }
#head {
  position: sticky;
  top: 0;
  z-index: var(--z-head);
  display: block;
  width: 100%;
  background: var(--panel);
}
