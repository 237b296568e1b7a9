.halves { display: grid; grid-template-columns: 19rem minmax(0, 1fr); gap: 1rem 2rem; }

fieldset { display: grid; gap: 0.15rem; align-content: start; min-width: 0; margin: 0; padding: 0; border: 0; }
legend, h3 { margin: 0 0 0.4rem; padding: 0; font: 600 1.1rem var(--font-heading); }
label { display: flex; align-items: center; gap: 0.5rem; min-height: 2rem; font-weight: 400; }
.limit { display: inline-block; width: 3rem; height: 2rem; min-height: 0; margin-right: 0.15rem; padding-inline: 0.25rem; text-align: center; }

/* A press that leaves the limit's field sets the limit. That can change the verdict's height, and so
   move what was pressed. It reaches further while it's held, so that the press still lands. With the
   example it moves up to about 4rem on a phone, and 8rem allows as much again for longer names. */
#fair-rules :global(:is(#search .row > *, .breach button):active) { position: relative; }
#fair-rules :global(:is(#search .row > *, .breach button):active)::after { content: ""; position: absolute; inset: -8rem 0; }

.present { padding: 1.1rem; border-radius: 8px; background: var(--paper); }
.present > p { margin: 0; }

@media (max-width: 76rem) {
  .halves { grid-template-columns: minmax(0, 1fr); }
}
