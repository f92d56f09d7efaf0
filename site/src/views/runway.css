.runway { display: grid; grid-template-columns: fit-content(10rem) minmax(6rem, 1fr) fit-content(16rem); column-gap: 1rem; margin: 0; padding: 1.25rem 0 0; list-style: none; }
li { --bar: var(--later); display: grid; grid-column: 1 / -1; grid-template-columns: subgrid; align-items: center; margin: 0; }
li.short { --bar: var(--short); }
li.enough { --bar: var(--enough); }

b { overflow: hidden; text-overflow: ellipsis; white-space: nowrap; }
p { color: var(--muted-foreground); font-size: 0.8125rem; }
strong { color: var(--foreground); }

.track { position: relative; height: 2rem; }
.fed { position: absolute; z-index: 1; inset-block: 0.45rem; min-width: 2px; border-radius: 4px; background: var(--bar); }
.fed.beyond { clip-path: polygon(0 0, calc(100% - 0.6rem) 0, 100% 50%, calc(100% - 0.6rem) 100%, 0 100%); }

/* The stripes are the days that a group lacks, since its own bar covers the rest. */
.goal { position: absolute; inset-block: 0; }
.goal::before { content: ""; position: absolute; inset: 0.45rem 0; border-radius: 4px 0 0 4px; background: repeating-linear-gradient(-45deg, var(--bar) 0 1.5px, transparent 0 6px); opacity: 0.45; }
.goal::after { content: ""; position: absolute; z-index: 1; inset: 0 -1px 0 auto; width: 2px; background: var(--foreground); }
.goal span { position: absolute; right: 0; bottom: 100%; translate: 50% -0.1rem; font-size: 0.75rem; font-weight: 600; white-space: nowrap; }

@media (prefers-reduced-motion: no-preference) {
  .fed, .goal { transition: width 0.25s; }
}

@media screen and (max-width: 40rem) {
  .runway { grid-template-columns: minmax(0, 1fr) auto; padding: 0; }
  .track { grid-area: 2 / 1 / auto / -1; margin-bottom: 0.25rem; }
  .goal span { display: none; }
}
