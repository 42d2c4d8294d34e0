.legend { display: flex; flex-wrap: wrap; gap: 0.25rem 1rem; margin: 0; font-size: 0.8125rem; color: var(--muted-foreground) }
.legend span { display: flex; align-items: center; gap: 0.35rem }
.legend span::before { content: ""; width: 0.75rem; height: 0.4rem; border-radius: 2px; background: var(--source) }

.miniature { display: grid; gap: 0.1rem; width: 7rem; padding-block: 0.15rem }
.miniature small { font-size: 0.75rem }
.steps { display: flex; align-items: start; gap: 1px; height: 18px }
.steps span { flex: 0 1 0.72rem; height: 6px; border-radius: 2px; background: var(--source) }
.steps .from-fallback { margin-top: 6px }
.steps .from-english { margin-top: 12px }
