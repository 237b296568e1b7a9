.employer { display: inline-flex; align-items: center; gap: 0.45rem; }

.row-buttons { display: inline-flex; gap: 0.25rem; }
.row-buttons button { flex: none; margin-inline: 0; }

/* The names give up their spare room to the column of votes, or the row's buttons would be cut off. */
.has-votes :global(td.wrap) { min-width: 0; }
