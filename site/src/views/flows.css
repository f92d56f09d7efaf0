.flows { display: grid; grid-template-columns: min(13rem, 33%) minmax(0, 1fr) min(13rem, 33%); }
.flows svg { width: 100%; height: 100%; min-height: 0; overflow: visible; }

/* The stroke keeps the thinnest ribbon in sight. */
path { fill: var(--feed); stroke: var(--feed); stroke-width: 1; vector-effect: non-scaling-stroke; opacity: 0.55; }
path.dim { opacity: 0.12; }

ul { position: relative; margin: 0; padding: 0; list-style: none; }
li { position: absolute; inset-inline: 0; display: flex; align-items: center; gap: 0.5rem; min-height: 2px; margin: 0; }
.feeds li { justify-content: end; text-align: end; }

.words { display: grid; min-width: 0; line-height: 1.25; }
.words > * { overflow: hidden; text-overflow: ellipsis; white-space: nowrap; }
small { color: var(--muted-foreground); font-size: 0.8125rem; }
.picture { font-size: 1.5rem; }

/* A percent that doesn't fit beside its weight goes under it, and isn't cut off. */
.groups small { white-space: normal; }
.days { display: inline-block; }

.bar { flex: none; align-self: stretch; width: 14px; overflow: hidden; }
.groups .bar { border-radius: 0 4px 4px 0; background: var(--muted-foreground); }
.groups .short .bar { background: var(--short); }
.short .days { color: var(--short); font-weight: 700; }

/* The stripes show where the solid part stops, which is feed that's left over. */
.feeds .bar { border-radius: 4px 0 0 4px; background: repeating-linear-gradient(45deg, var(--feed) 0 1.5px, transparent 0 4px); }
.feeds .bar > div { background: var(--feed); }
.feeds .bar > .kept { background: color-mix(in srgb, var(--feed) 40%, var(--paper)); }

/* What's kept and what's left over don't always fit on one line. */
.feeds .wraps { line-height: 1.1; white-space: normal; }

.legend { color: var(--muted-foreground); font-size: 0.875rem; }

.withheld { display: flex; gap: 0.5rem; overflow-wrap: anywhere; }
.withheld :global(svg) { flex: none; margin-top: 0.15em; color: var(--short); }

@media (prefers-reduced-motion: no-preference) {
  li { transition: top 0.25s, height 0.25s; }
  path { transition: d 0.25s, opacity 0.15s; }
}

@media screen and (max-width: 40rem) {
  .more, .picture { display: none; }
  .words b { font-size: 0.8125rem; }
}
