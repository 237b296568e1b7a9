.findings { display: flex; flex-direction: column; gap: 1.1rem; min-width: 0; }

section { display: grid; gap: 0.25rem; padding-bottom: 1.1rem; border-bottom: 1px solid var(--border); }
p { margin: 0; overflow-wrap: anywhere; }

h2 {
  display: flex;
  align-items: center;
  gap: 0.4rem;
  margin: 0;
  color: var(--muted-foreground);
  font: 600 0.85rem var(--font-sans);
  letter-spacing: 0;
}

.names { font: 600 1.7rem / 1.2 var(--font-heading); }
.names.many { font-size: 1.1rem; line-height: 1.3; }
.alarming .names { color: var(--veto); }
.why { color: var(--muted-foreground); font-size: 0.85rem; }
