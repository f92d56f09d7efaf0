/* A sun behind smoke. The card is dark in both light and dark mode. */
.headline {
  display: flex;
  flex-wrap: wrap;
  align-items: center;
  gap: 1rem 2.25rem;
  padding: 1.5rem 2rem;
  border-radius: var(--card-radius);
  color: #fdf6ea;
  background:
    radial-gradient(circle at calc(100% - 4rem) 115%, #ffb35c66 0 4.5rem, #f0742d33 4.6rem, transparent 22rem),
    linear-gradient(115deg, #2a1f1a 30%, #55291a);
}

.headline > div { flex: 1 1 18rem; display: grid; gap: 0.5rem; }
h2 { display: grid; margin: 0; color: #ffcf87; font: 600 1rem var(--font-sans); text-align: center; }
h2 strong { font: 700 6rem/1 var(--font-heading); font-variant-numeric: lining-nums; }
h2 strong.long { font-size: 2rem; overflow-wrap: anywhere; }
p { margin: 0; overflow-wrap: anywhere; }
.through { font: 600 1.5rem/1.2 var(--font-heading); }
.first { display: flex; gap: 0.5rem; align-items: baseline; font-size: 1.0625rem; }
.first :global(svg) { flex: none; translate: 0 0.15em; }
.first b, .first :global(svg) { color: #ffb08a; }
.why { max-width: 62ch; color: #e2d2c0; }

@media (max-width: 40rem) {
  .headline { padding: 1.25rem; }
  h2 { display: flex; align-items: baseline; gap: 0.75rem; }
  h2 strong { font-size: 4.5rem; }
}

@media print {
  .headline { padding: 0; background: none; }
  .headline, h2, .why, .first b, .first :global(svg) { color: black; }
}
