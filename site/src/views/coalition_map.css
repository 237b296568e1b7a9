.coalition-map { display: grid; gap: 0.6rem; align-content: start; }

.count { display: flex; flex-wrap: wrap; align-items: center; gap: 0.4rem; margin: 0; }
.count select { width: auto; max-width: 11rem; font-weight: 600; }
.count strong { color: var(--decides); }

.key { display: flex; flex-wrap: wrap; gap: 0.25rem 1rem; margin: 0; padding: 0; font-size: 0.8rem; list-style: none; }
.key li { display: flex; align-items: center; gap: 0.35rem; margin: 0; }

.lost { --tone: var(--fails); }
.won { --tone: color-mix(in oklab, var(--passes) 45%, var(--sheet)); }
.decisive { --tone: var(--decides); }

.squares { position: relative; background: var(--fails); }
svg { display: block; width: 100%; height: 20rem; cursor: pointer; shape-rendering: crispEdges; }
path { fill: var(--tone); }

/* Faint lines between the squares. */
.squares::before {
  content: "";
  position: absolute;
  inset: 0;
  background: linear-gradient(var(--sheet) 1px, transparent 0), linear-gradient(90deg, var(--sheet) 1px, transparent 0);
  background-size: calc(100% / var(--columns)) calc(100% / var(--rows));
  opacity: 0.3;
  pointer-events: none;
}

.tried {
  position: absolute;
  width: 16px;
  height: 16px;
  translate: -50% -50%;
  border: 2px solid var(--foreground);
  border-radius: 50%;
  box-shadow: 0 0 0 1.5px var(--sheet);
  pointer-events: none;
  transition: left var(--glide), top var(--glide);
}

@media (forced-colors: active) {
  .squares { forced-color-adjust: none; outline: 1px solid CanvasText; }
}
