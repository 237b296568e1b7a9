.ballot { display: grid; gap: 0.9rem; align-content: start; }
p { margin: 0; }

.result { color: var(--passes); font: 600 1.4rem var(--font-heading); }
.result.lost { color: var(--veto); }

.meter p { display: flex; justify-content: space-between; gap: 1rem; margin-bottom: 0.4rem; font-size: 0.875rem; }
.meter .muted { flex: none; }
.track { position: relative; height: 0.8rem; border-radius: 4px; background: var(--fails); }
.fill { position: absolute; inset: 0 auto 0 0; border-radius: 4px; background: var(--veto); transition: width var(--glide); }
.met .fill { background: var(--passes); }
.line { position: absolute; inset-block: -4px; width: 2px; translate: -1px; background: var(--foreground); }

.voters { display: grid; grid-template-columns: repeat(auto-fill, minmax(8.5rem, 1fr)); gap: 0.5rem; }

.vote {
  display: grid;
  grid-template-columns: auto minmax(0, 1fr);
  gap: 0 0.5rem;
  height: auto;
  padding: 0.4rem 0.6rem;
  border: 1px dashed var(--input);
  background: none;
  box-shadow: none;
  color: var(--muted-foreground);
  text-align: left;
}
.vote[aria-pressed=true] { border: 1px solid var(--tone); background: color-mix(in oklab, var(--tone) 18%, var(--sheet)); color: var(--foreground); }
.vote :global(svg) { grid-row: span 2; }
.name { overflow: hidden; text-overflow: ellipsis; white-space: nowrap; font-weight: 600; }
.vote small { font-weight: 400; }
.vote.tips { box-shadow: 0 0 0 2px var(--decides); }
.tips small { color: var(--decides); font-weight: 700; }

@media (forced-colors: active) {
  .track { forced-color-adjust: none; outline: 1px solid CanvasText; }
}
