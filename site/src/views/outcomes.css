.outcome { display: grid; gap: 0.35rem; align-content: start; font-size: 0.85rem; }

h4 { margin: 0; color: var(--muted-foreground); font: 600 0.8rem var(--font-sans); letter-spacing: 0; }
p { margin: 0; font-size: 0.8rem; }
strong { font: 600 1.35rem / 1 var(--font-heading); }

.power-bar { display: flex; height: 1.1rem; overflow: hidden; border-radius: 4px; }
.power-bar span { background: color-mix(in oklab, var(--tone) 30%, var(--sheet)); box-shadow: inset -1px 0 color-mix(in oklab, var(--sheet) 60%, transparent); transition: width var(--glide); }
.power-bar .staff { background: var(--tone); }

dl { display: grid; grid-template-columns: 3rem 1fr; gap: 0.1rem 0.5rem; margin: 0; color: var(--muted-foreground); }
dt, dd { margin: 0; font-size: inherit; font-weight: 400; overflow-wrap: anywhere; }
.alarming { color: var(--veto); font-weight: 600; }
.lift { color: var(--muted-foreground); overflow-wrap: anywhere; }

@media (forced-colors: active) {
  .power-bar { forced-color-adjust: none; outline: 1px solid CanvasText; }
}
