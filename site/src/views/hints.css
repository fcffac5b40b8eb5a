.hints, .warnings { display: grid; gap: 8px; }
.warnings { max-height: 26dvh; overflow-y: auto; }

.hint {
  display: flex;
  flex-wrap: wrap;
  align-items: center;
  gap: 8px 10px;
  padding: 10px 12px;
  border-radius: 10px;
  background: var(--selected);
}

.hint > :global(svg) { color: var(--primary-text); }
.loose { background: var(--warning-soft); }
.loose > :global(svg) { color: var(--warning); }

p { flex: 1 1 14rem; margin: 0; font-size: 0.8125rem; line-height: 1.4; overflow-wrap: anywhere; }
strong { display: block; font-size: 0.875rem; }
button { border-color: var(--border); background: var(--card); font-weight: 600; }
button:hover { border-color: var(--ring); }
.buttons { display: flex; flex-wrap: wrap; gap: 6px; margin-inline-start: auto; }

/* A phone's page grows downward, so advice goes under the field, which then stays still. */
@media (width < 48rem) {
  .hints { order: 1; }
}
