.bar {
  position: sticky;
  top: 0;
  z-index: 2;
  display: flex;
  align-items: center;
  gap: 0.5rem;
  height: 3.5rem;
  padding-inline: 1.25rem;
  background: var(--ground);
}

h1 { display: flex; align-items: center; gap: 0.5rem; margin: 0; font-size: 1.375rem; white-space: nowrap; }
h1 :global(svg) { color: var(--primary-text); }

.page { max-width: 96rem; margin-inline: auto; }
.desk { display: grid; grid-template-columns: 26rem minmax(0, 1fr); gap: 1.25rem; align-items: start; padding-inline: 1.25rem; }

/* The entries scroll by themselves, so that any part of the results can be watched while typing. */
.entries { position: sticky; top: 3.5rem; display: grid; grid-template: minmax(0, 1fr) / minmax(0, 1fr); height: calc(100dvh - 3.5rem); }
.results { display: grid; grid-template-columns: minmax(0, 1fr); gap: 1rem; }
.fine-print { max-width: 80ch; margin: 0 0 1.5rem; color: var(--muted-foreground); font-size: 0.8125rem; }
.panes { display: none; }

@media screen and (max-width: 72rem) {
  .desk { display: block; padding: 0 0.75rem var(--bottom-bar); }
  .bar { padding-inline: 0.75rem 0.25rem; }
  .entries { position: static; height: auto; max-width: 36rem; margin-inline: auto; }
  .showing-plan .entries, .showing-entries .results { display: none; }

  .panes { position: fixed; z-index: 2; inset: auto 0 0; display: grid; grid-template-columns: 1fr 1fr; border-top: 1px solid var(--border); background: var(--paper); }
  .panes button { display: flex; align-items: center; justify-content: center; gap: 0.5rem; height: 3.5rem; border-radius: 0; background: none; font-weight: 600; }
  .panes [aria-pressed="true"] { box-shadow: inset 0 3px var(--primary-text); color: var(--primary-text); }
  .recount { grid-column: 1 / -1; margin: 0; padding: 0.375rem 0.75rem; background: color-mix(in srgb, var(--later) 16%, var(--paper)); font-size: 0.8125rem; text-align: center; }
}

/* The title gives way, or a touch screen's larger buttons would push the page sideways. */
@media screen and (max-width: 26rem) {
  h1 { font-size: 1rem; }
}

@media screen and (max-width: 22rem) {
  h1 :global(svg) { display: none; }
  .panes button { font-size: 0.875rem; }
}

@media print {
  .bar { position: static; padding: 0; }
  .desk { display: block; padding: 0; }
  .entries { display: none; }
}
