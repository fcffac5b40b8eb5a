@import "stet/look";

@palette { color: #5b45d6 }

:root {
  --radius: 8px;
  --font-sans: Inter, -apple-system, "Segoe UI", Roboto, "Helvetica Neue", Arial, sans-serif;
  --night: #191533;
  --lamp: #ffb454;
  --notified: light-dark(#b45309, #ffb454);
  --person-chip: light-dark(#5b45d6, #6a55e0);
  --group-chip: light-dark(#29224f, #4d4680);
}

.avatar { flex: none; width: 2rem; height: 2rem; }
.offers [role="listbox"] { width: min(26rem, 100vw - 2rem); max-height: 19rem; overflow-y: auto; }
.offers [aria-selected="true"] { background: var(--selected); }

/* Each outcome has one color, wherever it's shown. */
.is-notified { --tone: var(--notified); }
.is-woken { --tone: light-dark(#b93a0b, #ff9466); }
.is-later { --tone: light-dark(#6b6412, #e3dc8a); }
.is-quiet { --tone: light-dark(#3d5bc9, #9db4ff); }
.is-muted { --tone: light-dark(#5f6472, #b3b7c6); }
.is-not_joined { --tone: light-dark(#0b7468, #62d4c3); }
.is-no_access { --tone: light-dark(#c0264b, #ff8ea6); }
.is-only_quoted { --tone: light-dark(#84509f, #d3a9ea); }
