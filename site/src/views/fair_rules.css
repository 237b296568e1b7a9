.halves { display: grid; grid-template-columns: 19rem minmax(0, 1fr); gap: 1rem 2rem; }

fieldset { display: grid; gap: 0.15rem; align-content: start; min-width: 0; margin: 0; padding: 0; border: 0; }
legend, h3 { margin: 0 0 0.4rem; padding: 0; font: 600 1.1rem var(--font-heading); }
label { display: flex; align-items: center; gap: 0.5rem; min-height: 2rem; font-weight: 400; }
.limit { display: inline-block; width: 3rem; height: 2rem; min-height: 0; margin-right: 0.15rem; padding-inline: 0.25rem; text-align: center; }

.present { padding: 1.1rem; border-radius: 8px; background: var(--paper); }
.present > p { margin: 0; }

@media (max-width: 76rem) {
  .halves { grid-template-columns: minmax(0, 1fr); }
}
