.sidebar {
  display: flex;
  flex-direction: column;
  gap: 22px;
  padding: 18px 12px;
  background: var(--night);
  color: #e9e6fa;
  overflow-y: auto;
}

h1 { display: flex; align-items: center; gap: 10px; margin: 0 8px; font-size: 1rem; line-height: 1.15; }

.logo {
  display: grid;
  place-items: center;
  flex: none;
  width: 34px;
  height: 34px;
  border-radius: 50%;
  background: var(--lamp);
  color: var(--night);
  box-shadow: 0 0 0 4px rgb(255 180 84 / 0.2);
}

h2 { margin: 0 10px 6px; color: #a9a3cc; font-size: 0.75rem; font-weight: 600; }

.channels { display: flex; flex-direction: column; gap: 1px; border: 0; box-shadow: none; }

section :global(button) {
  justify-content: start;
  gap: 8px;
  width: 100%;
  min-height: 32px;
  margin: 0;
  padding: 0 10px;
  border: 0;
  border-radius: 7px;
  background: none;
  box-shadow: none;
  color: #cfcbe8;
  font-weight: 400;
  white-space: nowrap;
}

section :global(button:hover) { background: rgb(255 255 255 / 0.08); }
section :global(button[aria-selected="true"]) { background: var(--person-chip); color: white; }

footer { display: flex; align-items: center; gap: 10px; margin: auto 4px 0 8px; }
footer p { display: grid; white-space: nowrap; flex: 1; margin: 0; line-height: 1.3; }
footer small { color: #a9a3cc; }

/* In a narrow window this is a bar across the top, whose rows scroll sideways. */
@media (width < 70rem) {
  .sidebar { display: grid; grid-column: 1 / -1; grid-template-columns: 1fr auto auto; gap: 8px 0; padding: 12px 10px 8px; }
  h2, footer p, footer :global(.avatar) { display: none; }
  section { display: flex; grid-column: 1 / -1; overflow-x: auto; scrollbar-width: none; }
  section :global(button) { flex: none; width: auto; }
  .channels { flex-direction: row; }
  .browse { grid-area: 1 / 2; }
  footer { grid-area: 1 / 3; margin: 0; }
}
