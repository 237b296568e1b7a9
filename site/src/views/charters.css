.choices { --gap: 0.4rem; }
.choices [aria-pressed=true] { border-color: var(--tone); background: color-mix(in oklab, var(--tone) 18%, var(--sheet)); }

ul { margin: 0; padding: 0; list-style: none; outline: none; }

li { display: grid; grid-template-columns: repeat(3, minmax(0, 1fr)); gap: 0.9rem 1.75rem; margin: 0; padding: 1.1rem; }
li.draft { border-radius: 8px; background: var(--paper); }
li.saved + li.saved { border-top: 1px solid var(--border); }

.about { display: grid; gap: 0.4rem; align-content: start; }
h3 { margin: 0; font: 600 1.2rem / 1.25 var(--font-heading); overflow-wrap: anywhere; }
.badge { margin-left: 0.5rem; font-family: var(--font-sans); letter-spacing: 0; vertical-align: middle; }
.clause { margin: 0; color: var(--muted-foreground); font-size: 0.85rem; }
.judged { font-size: 0.85rem; }

form { display: flex; flex-flow: row nowrap; gap: 0.4rem; }
form input { flex: 1; min-width: 0; }

@media (max-width: 76rem) {
  li { grid-template-columns: repeat(2, minmax(0, 1fr)); }
  .about { grid-column: 1 / -1; }
}

@media (max-width: 34rem) {
  li { grid-template-columns: minmax(0, 1fr); padding-inline: 0.75rem; }
}

@media (forced-colors: active) {
  .choices [aria-pressed=true] { background: Highlight; color: HighlightText; }
}
