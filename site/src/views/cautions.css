.note { display: flex; flex-wrap: wrap; align-items: center; gap: 0.5rem 0.625rem; padding: 0.4rem 0.5rem 0.4rem 1rem; border: 1px dashed var(--input); border-radius: 10px; }
.note p { flex: 1 1 14rem; margin: 0; padding-block: 0.2rem; overflow-wrap: anywhere; }
.caution { border: 1px solid var(--later); background: color-mix(in srgb, var(--later) 16%, var(--paper)); }
