@import "stet/look";

@palette { color: #8c4010; gray: warm }

:root {
  --font-heading: "Iowan Old Style", Charter, Cambria, "Liberation Serif", Georgia, serif;
  --card-radius: 14px;
  --ground: light-dark(#f5efe3, #171310);
  --paper: light-dark(#fffdf8, #231d19);
  --short: light-dark(#b8330f, #ff9570);
  --later: light-dark(#d9892b, #e5a250);
  --enough: light-dark(#3c7345, #86c48d);
}

/* Anything that's scrolled to stops clear of the bars that stay on the screen. */
html { --bottom-bar: 4rem; scroll-padding-block: 4rem var(--bottom-bar); }
html:has(.recount) { --bottom-bar: 8.5rem; }
body { background: var(--ground); }

/* The look's gray buttons are lost on this ground. */
button.small:not(.ghost) { border: 1px solid var(--input); background: var(--paper); }
button.small:not(.ghost):hover { background: var(--secondary); }

/* views/feed_color.stet gives each feed one of these. Red is kept for what runs short. */
.feed-0 { --feed: #d19a1f; }
.feed-1 { --feed: #5b9444; }
.feed-2 { --feed: #8f6cc0; }
.feed-3 { --feed: #2f97a0; }
.feed-4 { --feed: #9a7552; }
.feed-5 { --feed: #4a7fd0; }
.feed-6 { --feed: #cc6b9c; }
.feed-7 { --feed: #7d8791; }

.panel {
  display: grid;
  grid-template-columns: minmax(0, 1fr);
  gap: 0.75rem;
  padding: 1.125rem 1.5rem 1.25rem;
  border: 1px solid var(--border);
  border-radius: var(--card-radius);
  background: var(--paper);
}

.panel > header { display: flex; flex-wrap: wrap; align-items: center; justify-content: space-between; gap: 0.5rem 1rem; }
.panel h2 { margin: 0; font: 700 1.375rem var(--font-heading); }
.panel p { margin: 0; }
.panel hgroup p { color: var(--muted-foreground); }

label.inline { display: flex; flex-wrap: wrap; align-items: center; gap: 0.25rem 0.5rem; font-weight: 400; }
label.inline > :is(input, select) { width: auto; font-weight: 600; }

@media screen and (max-width: 72rem) {
  .toasts { --toasts-inset: auto 0.75rem calc(var(--bottom-bar) + 0.25rem) auto; }
}

@media screen and (max-width: 40rem) {
  .panel { padding-inline: 0.875rem; }
}

@media print {
  /* Paper is white in dark mode too, so every color takes its light form. */
  :root { color-scheme: light; --ground: white; --paper: white; print-color-adjust: exact; }
  .panel { break-inside: avoid; }
  .screen-only { display: none !important; }
}
