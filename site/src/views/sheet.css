.feed::before {
  content: "";
  display: inline-block;
  width: 0.7rem;
  height: 0.7rem;
  margin-inline-end: 0.45rem;
  border-radius: 3px;
  background: var(--feed);
}

.sheet { --background: var(--paper); }
.sheet :global(tr) { --row-background: var(--paper); }
