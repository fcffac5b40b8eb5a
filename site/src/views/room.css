main { min-width: 0; overflow-y: auto; }
.room { display: flex; flex-direction: column; height: 100%; margin: 0; padding: 0; }

header {
  display: flex;
  flex-wrap: wrap;
  align-items: center;
  gap: 2px 14px;
  padding: 14px 24px;
  border-bottom: 1px solid var(--border);
}

h2 { display: flex; align-items: center; gap: 5px; margin: 0; font-size: 1.125rem; }
header p { margin: 0; color: var(--muted-foreground); font-size: 0.8125rem; }

.desk { display: flex; flex-direction: column; gap: 10px; padding: 8px 24px 16px; }

@media (width < 48rem) {
  header, .desk { padding-inline: 14px; }
}
