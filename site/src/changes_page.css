.changes { display: grid; grid-template-columns: repeat(auto-fill, minmax(min(19rem, 100%), 1fr)); gap: 1rem; padding: 0; list-style: none }
.change { display: flex; flex-direction: column; gap: 0.5rem; margin: 0; padding: 1rem }
.change header { display: flex; align-items: center; justify-content: space-between; gap: 0.5rem; margin: 0 }
.change button { flex: none }
.change.picked { border-color: var(--primary) }
.change h2 { flex: 1; margin: 0; font-size: 1.0625rem }
.change label { display: flex; align-items: center; gap: 0.6rem; min-height: 2.5rem; margin: 0; font: inherit }
.change p { margin: 0 }
.prepared, .at-risk { font-size: 0.875rem }

@media (max-width: 40rem) { form.inline-form > :global(div) { flex-basis: 100% } }
