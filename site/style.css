@import "stet/look";

@palette { color: #2f4b7c; gray: warm }

:root {
  --font-heading: "Iowan Old Style", "Palatino Linotype", Charter, Georgia, serif;
  --paper: light-dark(#f6f2ea, #161513);
  --sheet: light-dark(#fffdf9, #201e1b);
  --veto: light-dark(#b3261e, #ff8f85);
  --passes: light-dark(#2c7150, #6fc79b);
  --fails: light-dark(#ebe6db, #33302b);
  --decides: light-dark(#7a2ea8, #d6a3ff);
  --glide: 0.25s ease-out;
}

@media (prefers-reduced-motion: reduce) {
  :root { --glide: 0s; }
}

body { background: var(--paper); }

/* An employer's color. Fourteen people can share at most seven employers. */
.tone-0 { --tone: light-dark(#857f75, #a39d92); }
.tone-1 { --tone: light-dark(#3b64b0, #7da2ea); }
.tone-2 { --tone: light-dark(#d9822b, #eba355); }
.tone-3 { --tone: light-dark(#23897a, #4fc0ae); }
.tone-4 { --tone: light-dark(#8e55b5, #bd8fe0); }
.tone-5 { --tone: light-dark(#c9508a, #ee86b7); }
.tone-6 { --tone: light-dark(#7d8c1f, #b3c24e); }
.tone-7 { --tone: light-dark(#2a9bc4, #6cc9ea); }

.page { max-width: 86rem; margin-inline: auto; padding: 1.5rem clamp(0.75rem, 3vw, 2rem) 4rem; }

.panel { --background: var(--sheet); scroll-margin-top: 0.75rem; padding: clamp(0.75rem, 2vw, 1.5rem); border: 1px solid var(--border); border-radius: 12px; background: var(--sheet); }

.panel > header { display: grid; gap: 0.75rem; margin-bottom: 1.25rem; }
.panel > header h2 { font: 600 1.7rem / 1.2 var(--font-heading); }
.panel > header p { max-width: 46rem; }

/* A link's message can name any number of charters, and mustn't push Undo off the screen. */
.toast > span { max-height: 40dvh; overflow-y: auto; overflow-wrap: anywhere; }

main { display: grid; grid-template-columns: 19rem minmax(0, 1fr); gap: 1.25rem; align-items: start; }
main > * { grid-column: 2; }
main > aside { grid-area: 1 / 1 / span 7; }

.swatch { display: inline-block; flex: none; width: 0.7rem; height: 0.7rem; border-radius: 3px; background: var(--tone); }

.overview { display: grid; grid-template-columns: minmax(0, 1fr) 16rem; gap: 1.5rem; outline: none; }

@media (max-width: 76rem) {
  .overview { grid-template-columns: minmax(0, 1fr); }
}

@media (max-width: 56rem) {
  main { grid-template-columns: minmax(0, 1fr); }
  main > *, main > aside { grid-area: auto; }
}

/* Forced colors wipe out backgrounds. One that means something keeps its color, here and in the views'
   own sheets, and gets an edge in case that's close to the person's own. */
@media (forced-colors: active) {
  .swatch { forced-color-adjust: none; outline: 1px solid CanvasText; }
}
