.ranking { display: grid; gap: 0.5rem; padding: 1rem }
h2, h3, p { margin: 0 }
h2 { font-size: 1.0625rem }
hgroup p, .gain, .reach { font-size: 0.8125rem }
ol { margin: 0; padding: 0; list-style: none }
li { display: flex; gap: 0.65rem; margin: 0; padding-block: 0.7rem; border-top: 1px solid var(--border) }
h3 { font-size: 0.9375rem }
.gain.success { font-weight: 600 }
li .row { margin-top: 0.4rem }

.place {
  flex: none; display: grid; place-items: center; min-width: 1.5rem; height: 1.5rem;
  border-radius: 0.75rem; background: var(--muted); font-size: 0.75rem; font-weight: 600;
}
li:first-child .place { background: var(--primary); color: var(--primary-foreground) }
