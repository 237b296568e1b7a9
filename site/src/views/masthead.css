header { display: flex; flex-wrap: wrap; align-items: start; justify-content: space-between; gap: 0.6rem 1rem; margin-bottom: 1.1rem; }
hgroup { flex: 1 1 28rem; }

h1 { font-size: clamp(1.9rem, 4vw, 2.6rem); line-height: 1.1; }
em { color: var(--primary-text); }
p { font-size: 1rem; }

nav { display: flex; flex: 100%; flex-wrap: wrap; gap: 0.25rem 1.25rem; font-size: 0.875rem; }
