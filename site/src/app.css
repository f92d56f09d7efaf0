.bar {
  position: sticky;
  top: 0;
  z-index: 2;
  display: flex;
  align-items: center;
  gap: 0.5rem;
  height: 3.5rem;
  padding-inline: 1.25rem;
  background: var(--ground);
}

h1 { display: flex; align-items: center; gap: 0.5rem; margin: 0; font-size: 1.375rem; white-space: nowrap; }
h1 :global(svg) { color: var(--primary-text); }

.page { max-width: 96rem; margin-inline: auto; }
.desk { display: grid; grid-template-columns: 26rem minmax(0, 1fr); gap: 1.25rem; align-items: start; padding-inline: 1.25rem; }

/* The entries scroll by themselves, so that any part of the results can be watched while typing. */
.entries { position: sticky; top: 3.5rem; display: grid; grid-template: minmax(0, 1fr) / minmax(0, 1fr); height: calc(100dvh - 3.5rem); }
.results { display: grid; grid-template-columns: minmax(0, 1fr); gap: 1rem; }
