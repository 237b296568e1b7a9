.controls { display: grid; gap: 1.1rem; align-content: start; padding: 1.1rem 1.25rem; font-size: 0.875rem; }

fieldset { display: grid; gap: 0.45rem; min-width: 0; margin: 0; padding: 0; border: 0; }
legend { margin-bottom: 0.4rem; padding: 0; font: 600 1.1rem var(--font-heading); }

.whole-votes { display: flex; align-items: center; gap: 0.5rem; font-weight: 400; }

.bloc { display: flex; align-items: center; gap: 0.5rem; }
.bloc .employer { overflow: hidden; text-overflow: ellipsis; white-space: nowrap; }
.bloc small { flex: none; margin-left: auto; }

.glance { display: grid; gap: 0.35rem; padding: 0.75rem; border-radius: 8px; background: var(--paper); }

/* On a wide screen the controls stay in view while the page scrolls. */
@media (min-width: 56.01rem) {
  .controls { position: sticky; top: 0.75rem; max-height: calc(100dvh - 1.5rem); overflow-y: auto; }
  .glance { display: none; }
}
