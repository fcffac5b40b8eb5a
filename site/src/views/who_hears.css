aside {
  display: flex;
  flex-direction: column;
  gap: 14px;
  padding: 0 20px 28px;
  border-inline-start: 1px solid var(--border);
  background: var(--sidebar);
  overflow-y: auto;
  outline: none;
}

aside > :global(*) { flex: none; }
aside:focus-visible { outline-offset: -3px; }

header {
  position: sticky;
  z-index: 2;
  top: 0;
  margin-bottom: -14px;
  padding-block: 14px 12px;
  background: var(--sidebar);
}

h2 { margin: 0; font-size: 1.5rem; font-weight: 400; letter-spacing: -0.02em; }
h2 .some { color: var(--notified); }
h2 small { display: block; color: inherit; font-size: 1.125rem; }
h2 .is-later { color: var(--tone); }
ul { margin: 0; padding: 0; list-style: none; }

.tally { display: flex; flex-wrap: wrap; gap: 2px 12px; }
.tally:not(:has(li)) { display: none; }
.tally li, h3 { display: flex; align-items: center; gap: 5px; margin: 0; color: var(--tone); font-size: 0.8125rem; }
.tally :global(svg), h3 :global(svg) { width: 14px; height: 14px; }

h3 { padding-bottom: 5px; border-bottom: 1px solid var(--border); font-weight: 700; }

.person { display: flex; align-items: center; gap: 10px; margin: 0; padding-top: 8px; }
.words { flex: 1; min-width: 0; line-height: 1.3; }
.title { display: flex; flex-wrap: wrap; align-items: baseline; gap: 2px 6px; }
.reason, details { color: var(--muted-foreground); font-size: 0.8125rem; text-wrap: pretty; }

.due { display: block; color: var(--tone); font-size: 0.8125rem; font-weight: 600; }

.route {
  padding: 1px 6px;
  border-radius: 5px;
  background: var(--secondary);
  color: var(--muted-foreground);
  font-size: 0.72rem;
}
