.offer { display: flex; align-items: center; gap: 10px; width: 100%; min-width: 0; padding-block: 4px; }
.words { display: grid; flex: 1; min-width: 0; line-height: 1.3; }
.words > * { overflow: hidden; text-overflow: ellipsis; white-space: nowrap; }
small { color: var(--muted-foreground); }

.emblem {
  display: grid;
  place-items: center;
  flex: none;
  width: 2rem;
  height: 2rem;
  border-radius: 8px;
  background: var(--group-chip);
}

.emblem :global(svg) { color: white; }
.effect { flex: none; max-width: 40%; text-align: end; white-space: normal; color: var(--tone, var(--muted-foreground)); font-size: 0.75rem; font-weight: 600; }
