.slider { display: grid; grid-template-columns: 1fr auto; gap: 0 0.5rem; font-weight: 400; }
.slider span { grid-area: 1 / 1; }
.slider strong { grid-area: 1 / 2; font-variant-numeric: tabular-nums; }
.slider input { grid-column: 1 / -1; width: 100%; min-height: 0; height: 1.25rem; margin: 0; }
