svg { width: 100%; max-width: 20rem; margin-inline: auto; overflow: visible; cursor: crosshair; touch-action: none; user-select: none; }

.field { fill: color-mix(in oklab, var(--primary) 10%, transparent); stroke: var(--input); stroke-linejoin: round; }
.grid { fill: none; stroke: var(--primary-text); stroke-opacity: 0.15; }
.pull { fill: none; stroke: var(--primary-text); stroke-opacity: 0.6; stroke-dasharray: 2 3; }

text { fill: var(--muted-foreground); font-size: 12px; font-weight: 600; }
circle { fill: var(--primary-text); stroke: var(--sheet); stroke-width: 2.5; cursor: grab; }

/* On a phone it would catch fingers that only mean to scroll. */
@media (max-width: 40rem) {
  svg { display: none; }
}
