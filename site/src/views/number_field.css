label { gap: 0.2rem; min-width: 0; align-content: start; }
.label, .unit { color: var(--muted-foreground); font-size: 0.8125rem; font-weight: 400; white-space: nowrap; }
.blank { border-style: dashed; background: color-mix(in srgb, orange 10%, var(--paper)); }

/* There's always room for six digits and the caret. If the unit doesn't fit too, it goes below. */
input { box-sizing: content-box; min-width: calc(6ch + 2px); width: 100%; padding-inline-end: 0; font-variant-numeric: tabular-nums; font-weight: 600; }
.unit { margin-inline-start: 0.2rem; }
