.employer { display: inline-flex; align-items: center; gap: 0.45rem; }

.row-buttons { display: inline-flex; gap: 0.25rem; }
.row-buttons button { flex: none; margin-inline: 0; }
