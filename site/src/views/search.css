#search { margin-top: 1.25rem; padding-top: 1.25rem; border-top: 1px solid var(--border); outline: none; }

.row { gap: 0.5rem 1.25rem; }
label { display: flex; align-items: center; gap: 0.5rem; min-height: 2rem; font-weight: 400; }

.answer { display: grid; gap: 0.5rem; justify-items: start; }
.answer:has(p) { margin-top: 1rem; padding: 1.1rem; border-radius: 8px; background: var(--paper); }
p { margin: 0; }
.looking { display: flex; align-items: center; gap: 0.5rem; }
.suggested { font: 600 1.2rem / 1.3 var(--font-heading); }

@media (max-width: 34rem) {
  .row { display: grid; gap: 0.15rem; }
  .row button { margin-top: 0.5rem; }
}
