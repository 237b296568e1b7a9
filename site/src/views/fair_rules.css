.halves { display: grid; grid-template-columns: 19rem minmax(0, 1fr); gap: 1rem 2rem; align-items: start; }

fieldset { display: grid; gap: 0.15rem; min-width: 0; margin: 0; padding: 0; border: 0; }
legend { margin: 0 0 0.4rem; padding: 0; font: 600 1.1rem var(--font-heading); }
label { display: flex; align-items: center; gap: 0.5rem; min-height: 2rem; font-weight: 400; }
.limit { display: inline-block; width: 3rem; height: 2rem; min-height: 0; margin-right: 0.15rem; padding-inline: 0.25rem; text-align: center; }

@media (max-width: 76rem) {
  .halves { grid-template-columns: minmax(0, 1fr); }
}
