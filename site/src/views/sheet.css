.feed::before {
  content: "";
  display: inline-block;
  width: 0.7rem;
  height: 0.7rem;
  margin-inline-end: 0.45rem;
  border-radius: 3px;
  background: var(--feed);
}

.limit { display: block; color: var(--short); font-size: 0.8125rem; font-weight: 600; }

.sheet { --background: var(--paper); }
.sheet :global(tr) { --row-background: var(--paper); }

/* Paper can't be scrolled sideways, so long figures wrap sooner than push a column off it. */
@media print {
  .sheet :global(:is(th, td)) { white-space: normal; }
  .sheet :global(.wrap) { min-width: 6rem; }
  .lasts { white-space: nowrap; }
}
