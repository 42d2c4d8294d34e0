.beside { display: grid; gap: 1rem; align-items: start; grid-template-columns: minmax(0, 1fr) }

.preview {
  display: flex; flex-wrap: wrap; align-items: center; gap: 0.75rem 2rem;
  margin-bottom: 1rem; padding: 0.75rem 1rem; border: 1px solid var(--primary); border-radius: var(--radius);
  background: color-mix(in oklab, var(--primary) 9%, var(--card));
}
.preview > :first-child { flex: 1 1 20rem; display: grid; gap: 0.4rem }
.preview button:not(.primary) { background: var(--card) }
.preview p, dl, dd { margin: 0 }
dl { display: block }
dt { font-size: 0.8125rem; color: var(--muted-foreground) }
dd { font-size: 1.25rem; font-weight: 700 }

@media (min-width: 60rem) {
  .beside { grid-template-columns: 18.5rem minmax(0, 1fr) }
  .preview { position: sticky; top: calc(var(--look-bars) + 0.5rem); z-index: 3 }
}
