.advice { margin: 0; font-weight: 600; }
.lift { margin: 0.5rem 0 0; color: var(--muted-foreground); font-size: 0.85rem; overflow-wrap: anywhere; }
.chart + .lift { margin-top: 2.25rem; }

.chart {
  --plot: 16rem;
  --strip: 1.1rem;
  display: grid;
  grid-template: var(--plot) auto / minmax(0, 1fr) clamp(3.5rem, 12vw, 6.5rem);
  column-gap: 0.6rem;
  margin-bottom: 1.5rem;
  font-size: 0.78rem;
}

svg { grid-area: 1 / 1; width: 100%; height: 100%; }
path { fill: var(--tone); fill-opacity: 0.8; stroke: var(--sheet); stroke-width: 0.75; vector-effect: non-scaling-stroke; }
path.odd { fill-opacity: 0.6; }

.stops { grid-area: 1 / 1 / 3; display: flex; z-index: 1; }
.stop { position: relative; flex: 1; min-width: 0; padding-top: calc(var(--plot) + 0.4rem); border-radius: 2px; cursor: pointer; }
.stop:hover { background: color-mix(in oklab, var(--foreground) 15%, transparent); }
.stop.chosen { z-index: 1; outline: 2px solid var(--foreground); }

.strip { display: block; height: var(--strip); border: solid var(--sheet); border-width: 2px 1px 2px 0; background: var(--fails); }
.has-veto { background: var(--veto); }
.wasteful { background: var(--muted-foreground); }
.tick { position: absolute; top: calc(100% + 0.3rem); left: 50%; translate: -50%; color: var(--muted-foreground); }

.names { grid-area: 1 / 2; position: relative; }
.names span { position: absolute; max-width: 100%; translate: 0 -50%; overflow: hidden; text-overflow: ellipsis; white-space: nowrap; }
.strip-names { grid-area: 2 / 2; display: grid; padding-top: 0.4rem; font-weight: 600; line-height: var(--strip); }

@media (forced-colors: active) {
  .has-veto { background: Highlight; }
  .wasteful { background: CanvasText; }
}
