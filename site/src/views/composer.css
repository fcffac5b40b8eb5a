.composer {
  border: 1px solid var(--input);
  border-radius: 12px;
  background: var(--card);
  box-shadow: 0 4px 18px rgb(25 21 51 / 0.07);
}

.composer:focus-within { border-color: var(--ring); box-shadow: 0 0 0 3px var(--selected); }
.scroller { max-height: 34dvh; overflow-y: auto; }

.choice { display: flex; flex-wrap: wrap; align-items: center; justify-content: end; gap: 4px 10px; padding: 4px 10px 2px; }
.choice span { color: var(--muted-foreground); font-size: 0.8125rem; }

footer { display: flex; align-items: center; gap: 6px; padding: 4px 10px 10px 16px; }
small { flex: 1; color: var(--muted-foreground); font-size: 0.75rem; line-height: 1.3; }
button { flex: none; }
.primary { flex: 0 1 auto; height: auto; padding-block: 6px; white-space: normal; }

@media (width < 56rem) {
  footer { flex-wrap: wrap; justify-content: end; }
  small { flex-basis: 100%; }
}
