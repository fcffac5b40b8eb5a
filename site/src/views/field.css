.field { position: relative; }

/* The two layers have to break their lines in the same places. */
.drawing, textarea {
  box-sizing: border-box;
  margin: 0;
  padding: 14px 16px 6px;
  border: 0;
  font: 400 1rem/1.75 var(--font-sans);
  font-kerning: none;
  font-variant-ligatures: none;
  letter-spacing: 0;
  white-space: pre-wrap;
  overflow-wrap: break-word;
}

.drawing { min-height: 4.75rem; }

/* This gives a height to a last line that's empty. */
.drawing::after { content: "\200b"; }

textarea {
  position: absolute;
  inset: 0;
  width: 100%;
  height: 100%;
  min-height: 0;
  max-height: none;
  overflow: hidden;
  resize: none;
  outline: none;
  box-shadow: none;
  background: none;
  color: transparent;
  caret-color: var(--foreground);
}

textarea::selection { background: rgb(120 140 255 / 0.35); color: transparent; }
