@import "stet/look";

@palette { color: #5b45d6; gray: warm }

:root {
  --radius: 8px;
  --font-sans: Inter, -apple-system, "Segoe UI", Roboto, "Helvetica Neue", Arial, sans-serif;
  --person-chip: light-dark(#5b45d6, #6a55e0);
  --group-chip: light-dark(#29224f, #4d4680);
}

.avatar { flex: none; width: 2rem; height: 2rem; }
.offers { width: min(27rem, 100vw - 1rem); max-height: min(20.5rem, var(--available-height)); }
