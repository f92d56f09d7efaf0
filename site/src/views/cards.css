.entry {
  position: relative;
  display: grid;
  grid-template-columns: minmax(0, 1fr);
  gap: 0.5rem;
  padding: 0.5rem 0.875rem 0.875rem;
  border: 1px solid var(--border);
  border-radius: var(--card-radius);
  background: var(--paper);
}

header { display: flex; align-items: center; gap: 0.375rem; margin: 0 -0.375rem 0 0; }
header select { flex: none; width: auto; border-color: transparent; background-color: transparent; box-shadow: none; color: var(--muted-foreground); field-sizing: content; }
.picture { font-size: 1.375rem; }
.swatch { flex: none; width: 1rem; height: 1rem; border-radius: 4px; background: var(--feed); }

.name { flex: 1; min-width: 0; padding-inline: 0.375rem; font: 700 1.125rem var(--font-heading); }
.name:not(:hover, :focus) { border-color: transparent; background: none; box-shadow: none; }

.numbers { display: grid; grid-template-columns: 1.15fr 1fr minmax(4.5rem, auto); gap: 0.5rem; }
.total { display: grid; align-content: start; gap: 0.65rem; margin: 0; text-align: end; color: var(--muted-foreground); font-size: 0.8125rem; }
.total b { max-width: 6.5rem; color: var(--foreground); font-size: 0.9375rem; overflow-wrap: anywhere; }

.choices { display: flex; flex-wrap: wrap; align-items: center; gap: 0.3rem; color: var(--muted-foreground); font-size: 0.8125rem; }
.choices > :first-child { margin-inline-end: 0.2rem; }

.choice {
  display: flex;
  align-items: center;
  gap: 0.3rem;
  padding: 0.2rem 0.55rem 0.2rem 0.4rem;
  border: 1px solid var(--border);
  border-radius: 7px;
  color: inherit;
  font: inherit;
  overflow-wrap: anywhere;
  cursor: pointer;
}

.choice input { flex: none; margin: 0; accent-color: var(--feed); }
.choice:has(:checked) { border-color: var(--feed); background: color-mix(in srgb, var(--feed) 16%, var(--paper)); color: var(--foreground); }

.limit { display: grid; grid-template-columns: 8.5rem minmax(0, 1fr); gap: 0.75rem; align-items: end; }
.limit p { margin: 0; color: var(--muted-foreground); font-size: 0.8125rem; }

.delivery { justify-self: start; }

/* Beside the total, a phone would have no room for two numbers and their units. */
@media (max-width: 28rem) {
  .numbers { grid-template-columns: 1fr 1fr; }
  .total { grid-column: 1 / -1; display: flex; align-items: baseline; }
  .total b { max-width: none; }
}

@media (pointer: coarse) {
  .choice { padding-block: 0.45rem; }
}
