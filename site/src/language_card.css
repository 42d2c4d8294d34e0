.language-card { position: relative; display: flex; flex-direction: column; gap: 0.5rem; margin: 0 }
.language-card:hover { border-color: var(--primary) }
.language-card > * { margin: 0 }
header, footer { display: flex; flex-wrap: wrap; align-items: center; justify-content: space-between; gap: 0.5rem }
h2 { font-size: 1.25rem }

/* The name's link covers the whole card. */
h2 a { color: inherit; text-decoration: none }
h2 a::after { content: ""; position: absolute; inset: 0 }

.score strong { font-size: 1.75rem; line-height: 1 }
.meter { display: flex; gap: 2px; height: 0.5rem; border-radius: 0.25rem; overflow: hidden }
.meter span { flex: 1; background: var(--border) }
.meter .filled { background: var(--chosen) }
.counts { font-size: 0.875em }
.next { flex: 1 }
.language-card > footer { min-height: 2.1rem; padding-top: 0.6rem; border-top: 1px solid var(--border) }
