.thread {
  display: flex;
  flex: 1 1 0;
  flex-direction: column;
  gap: 16px;
  min-height: 6rem;
  padding: 16px 24px 8px;
  overflow-y: auto;
}

hgroup { margin: 0 0 auto; padding-block: 12px; }
h3 { margin: 0 0 6px; font-size: 1.5rem; letter-spacing: -0.02em; }
hgroup p { max-width: 30rem; color: var(--muted-foreground); }

article { display: grid; grid-template-columns: auto minmax(0, 1fr); gap: 10px; }
header { line-height: 1.2; }
header small { margin-inline-start: 4px; }
small { color: var(--muted-foreground); font-size: 0.75rem; }
p { margin: 2px 0 0; font-size: 0.9375rem; }
.sent { line-height: 1.75; white-space: pre-wrap; overflow-wrap: anywhere; }
footer { display: flex; flex-wrap: wrap; align-items: center; justify-content: end; gap: 4px 8px; }
.receipts { display: grid; flex: 1 1 12rem; gap: 2px; }
footer button { flex: none; }

@media (width < 48rem) {
  .thread { flex: none; height: 10rem; padding-inline: 14px; }
}
