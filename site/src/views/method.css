.method { display: grid; grid-template-columns: repeat(auto-fit, minmax(14rem, 1fr)); gap: 1rem 2rem; padding: 0.5rem clamp(0.75rem, 2vw, 1.5rem); }

h2 { margin: 0 0 0.3rem; font: 600 1.1rem var(--font-heading); }
p { margin: 0; color: var(--muted-foreground); font-size: 0.875rem; }
