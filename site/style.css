@import "stet/look";

/* The build works out the page's colors from this one. */
@palette { color: #4338ca; gray: warm }

/* Every drawing uses these for the shopper's language, its fallback, English, and a switch. */
:root {
  --chosen: light-dark(#15803d, #4ade80);
  --fallback: light-dark(#e39400, #fbbf24);
  --english: light-dark(#64748b, #94a3b8);
  --switch: light-dark(#e11d48, #fb7185);
}

.from-chosen { --source: var(--chosen) }
.from-fallback { --source: var(--fallback) }
.from-english { --source: var(--english) }

/* A name or a note may have no space in it, and a question or a refusal may quote one. */
main :is(h1, h2, p, li), dialog, #notices { overflow-wrap: anywhere }

/* One refusal may name many screens. */
#notices { max-height: 60dvh; overflow-y: auto }

/* Names the language that a screen is shown in. */
.source-tag {
  padding: 0.1rem 0.5rem; border-radius: 1rem; font-size: 0.75rem; font-weight: 500; white-space: nowrap;
  background: color-mix(in oklab, var(--source) 16%, transparent);
  color: color-mix(in oklab, var(--source) 55%, var(--foreground));
}

.routes { display: grid; grid-template-columns: minmax(0, 1fr); gap: 0.75rem; align-content: start }
.routes h2 { margin: 0; font-size: 1rem }
.routes h2 a, a.quiet { color: inherit; text-decoration: none }
.routes h2 a:hover, a.quiet:hover { color: var(--primary-text); text-decoration: underline }

.stats { grid-template-columns: repeat(3, 1fr) }
@media (max-width: 30rem) {
  .stats dt { font-size: 0.75rem }
  .stats dd { font-size: 1.375rem }
}

/* The bar has no room for this beside five links. */
@media (max-width: 62rem) { .app-name { display: none } }

.person { display: flex; align-items: center; gap: 0.5rem; color: inherit; text-decoration: none }

.row-buttons { display: flex; justify-content: end }

/* Forms */
.short-form { max-width: 28rem }
.inline-form { display: flex; flex-flow: row wrap; align-items: start; gap: 0.75rem; max-width: none; padding: 1rem }
.inline-form > div { flex: 1 1 12rem }
@media (min-width: 40rem) { .inline-form > button { margin-top: 1.6rem } }

/* Signing in */
.sign-in { width: 100%; max-width: 24rem; margin-inline: auto }
.signed-out { visibility: hidden }
.sign-in-again { width: 26rem; border: 0; background: none; box-shadow: none }
.sign-in-again[open] { display: grid; gap: 1rem }
.sign-in-again > .row { order: -1 }
.sign-in-again::backdrop { background: var(--background) }
fieldset[name=code] { display: contents }
