.judgment { display: grid; gap: 0.35em; }
p { margin: 0; overflow-wrap: anywhere; }

.finding { display: flex; gap: 0.4em; color: var(--passes); font-weight: 600; }
.finding :global(svg) { flex: none; height: 1lh; }
.failing .finding { color: var(--veto); }

.breach { display: flex; align-items: center; justify-content: space-between; gap: 0.75rem; }
.breach button { flex: none; }
