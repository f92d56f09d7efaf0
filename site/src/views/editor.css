.editor { display: flex; flex-direction: column; min-height: 0; }
.top { display: flex; align-items: center; justify-content: space-between; gap: 0.75rem; }
.top > :global([role="tablist"]) { flex: 1; }

.rows {
  flex: 1;
  display: grid;
  grid-template-columns: minmax(0, 1fr);
  gap: 0.625rem;
  align-content: start;
  padding-block: 0.75rem;
  overflow-y: auto;
  scrollbar-width: thin;
}

.hint {
  margin: 0;
  padding: 1.5rem;
  border: 1px dashed var(--input);
  border-radius: var(--card-radius);
  color: var(--muted-foreground);
  text-align: center;
}

.settings {
  display: flex;
  flex-wrap: wrap;
  justify-content: space-between;
  gap: 0.5rem;
  padding-block: 0.625rem;
  border-top: 1px solid var(--border);
}
