figure { margin: 0; }
figcaption { margin-top: 6px; color: var(--muted-foreground); font-size: 0.72rem; }

.building {
  display: grid;
  grid-template-columns: repeat(3, minmax(0, 1fr));
  gap: 7px 14px;
  padding: 10px 14px 15px;
  border-radius: 12px;
  background: linear-gradient(var(--night), #2a2352);
}

button { min-width: 0; min-height: 0; height: auto; padding: 0; border: 0; box-shadow: none; }

.sign { background: none; color: #b3add6; font-size: 0.7rem; line-height: 1.7; }
.sign:hover { color: white; }
.panes { display: grid; grid-template-columns: repeat(4, minmax(0, 1fr)); gap: 4px; }

.pane {
  position: relative;
  height: 32px;
  border-radius: 9px 9px 3px 3px;
  background: color-mix(in srgb, var(--tone) 22%, transparent);
  box-shadow: inset 0 0 0 1px color-mix(in srgb, var(--tone) 65%, transparent);
  color: var(--tone);
  font-size: 0.65rem;
  font-weight: 700;
  transition: background-color 0.35s, box-shadow 0.35s, color 0.35s;
}

.pane.is-unmentioned, .pane.is-author {
  background: rgb(255 255 255 / 0.07);
  box-shadow: none;
  color: #9d97c2;
  font-weight: 400;
}

.pane.is-author { color: white; }
.pane.is-only_quoted { border: 1px dashed var(--tone); background: none; box-shadow: none; font-weight: 400; }

.pane.is-notified {
  background: linear-gradient(rgb(255 255 255 / 0.5), transparent) var(--lamp);
  box-shadow: 0 0 14px 1px rgb(255 170 60 / 0.55);
  color: #3d2200;
}

/* These two differ from a lit window in shape, so they can be told apart without color. */
.pane.is-woken {
  border-radius: 0;
  background: #fff1e8;
  box-shadow: inset 0 5px #e8501a, 0 0 14px 3px rgb(255 120 70 / 0.7);
  color: #3d1200;
}

.pane.is-later { background: linear-gradient(transparent 76%, var(--lamp) 76%); }

.pane.shuttered {
  background-image: repeating-linear-gradient(transparent 0 3px, rgb(0 0 0 / 0.5) 3px 5px);
}

.pane.ringed, .pane:hover { outline: 2px solid white; outline-offset: 0; }

.mark {
  position: absolute;
  z-index: 1;
  inset: auto -3px -5px auto;
  display: grid;
  place-items: center;
  width: 14px;
  height: 14px;
  border-radius: 50%;
  background: var(--tone);
}

.mark :global(svg) { width: 9px; height: 9px; color: var(--night); stroke-width: 3; }

@media (prefers-reduced-motion: reduce) { .pane { transition: none; } }
