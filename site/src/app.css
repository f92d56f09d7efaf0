.bar {
  position: sticky;
  top: 0;
  z-index: 2;
  display: flex;
  align-items: center;
  gap: 0.5rem;
  height: 3.5rem;
  padding-inline: 1.25rem;
  background: var(--ground);
}

h1 { display: flex; align-items: center; gap: 0.5rem; margin: 0; font-size: 1.375rem; white-space: nowrap; }
h1 :global(svg) { color: var(--primary-text); }

.desk { padding: 0 1.25rem 2rem; }
.results { display: grid; grid-template-columns: minmax(0, 1fr); gap: 1rem; }
