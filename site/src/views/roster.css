.employer { display: inline-flex; align-items: center; gap: 0.45rem; }
