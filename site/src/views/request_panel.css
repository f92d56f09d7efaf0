ul { margin: 0; padding: 0; list-style: none; overflow-wrap: anywhere; }
li { margin: 0; }

.lines { display: grid; grid-template-columns: repeat(auto-fit, minmax(min(15rem, 100%), 1fr)); gap: 0.75rem; }

.lines li {
  display: grid;
  align-content: start;
  gap: 0.125rem;
  padding: 0.875rem 1rem;
  border: 1px solid color-mix(in srgb, var(--feed) 55%, var(--paper));
  border-radius: 10px;
  background: color-mix(in srgb, var(--feed) 13%, var(--paper));
  font-size: 0.8125rem;
}

.lines strong { font: 700 1.375rem/1.25 var(--font-heading); }
.due { font-weight: 600; }

.lacks li { display: flex; flex-wrap: wrap; align-items: center; justify-content: space-between; gap: 0.25rem 1rem; min-height: 2.75rem; padding-block: 0.375rem; }
.lacks li + li { border-top: 1px solid var(--border); }
.lacks label.inline > select { width: 10rem; }
.divided { flex-basis: 100%; color: var(--muted-foreground); font-size: 0.8125rem; }
.stranded { color: var(--short); font-weight: 600; }

.covered { display: flex; align-items: center; gap: 0.5rem; color: var(--enough); font-weight: 600; }
