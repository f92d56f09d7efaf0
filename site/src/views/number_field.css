label { gap: 0.2rem; min-width: 0; align-content: start; }
.label, .unit { color: var(--muted-foreground); font-size: 0.8125rem; font-weight: 400; white-space: nowrap; }
input { min-width: 0; width: 100%; font-variant-numeric: tabular-nums; font-weight: 600; }
.blank { border-style: dashed; background: color-mix(in srgb, orange 10%, var(--paper)); }
