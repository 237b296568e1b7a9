.ribbons { --left: 10rem; --right: 9.5rem; margin: 0; min-width: 0; }

figcaption { display: flex; justify-content: space-between; color: var(--foreground); margin-bottom: 0.5rem; }
figcaption span { display: grid; width: var(--right); padding-inline: 0.6rem; }
figcaption span:first-child { width: var(--left); text-align: right; }
figcaption small { color: var(--muted-foreground); }

ol { position: relative; contain: layout size; margin: 0; padding: 0; list-style: none; }

/* Each voter's row covers the whole picture, so only its parts may catch the pointer. */
li { position: absolute; inset: 0; margin: 0; pointer-events: none; transition: opacity 0.15s; }
ol:has(li:hover) li:not(:hover) { opacity: 0.35; }

svg { position: absolute; left: var(--left); width: calc(100% - var(--left) - var(--right)); height: 100%; }
path { fill: var(--tone); fill-opacity: 0.45; pointer-events: auto; transition: d var(--glide); }

.end { position: absolute; width: 8px; background: var(--tone); transition: top var(--glide), height var(--glide); }
.end.weight { left: var(--left); }
.end.power { right: var(--right); }

.label {
  position: absolute;
  display: flex;
  align-items: center;
  gap: 0.5rem;
  height: 19px;
  padding-inline: 0.6rem;
  translate: 0 -50%;
  font-size: 0.875rem;
  white-space: nowrap;
  pointer-events: auto;
  transition: top var(--glide);
}
.label.weight { left: 0; width: var(--left); justify-content: end; padding-left: 0; }
.label.power { right: 0; width: var(--right); padding-right: 0; }
.name { overflow: hidden; text-overflow: ellipsis; font-weight: 600; }
.figure { flex: none; min-width: 2.7rem; font-variant-numeric: tabular-nums; text-align: right; }

.mark {
  padding: 0 0.45rem;
  border: 1px dashed currentColor;
  border-radius: 1rem;
  color: var(--muted-foreground);
  font-size: 0.72rem;
  font-weight: 600;
  line-height: 15px;
  white-space: nowrap;
}
.mark.veto { border: 1px solid var(--veto); background: var(--veto); color: var(--sheet); }

@media (max-width: 40rem) {
  .ribbons { --left: 7.5rem; --right: 8.25rem; }
  .label { gap: 0.25rem; padding-inline: 0.3rem; font-size: 0.8rem; }
}

@media (forced-colors: active) {
  .end { forced-color-adjust: none; }
}
