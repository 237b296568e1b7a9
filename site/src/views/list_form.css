textarea { min-height: 12rem; max-height: 50dvh; font-family: ui-monospace, monospace; }
