.journey { display: grid; gap: 0.6rem; padding-block: 0.9rem }
.journey header { display: flex; flex-wrap: wrap; align-items: baseline; justify-content: space-between; gap: 0.25rem 1rem; margin: 0 }
.complete-in { margin: 0; font-size: 0.875rem }
ol { display: flex; flex-wrap: wrap; gap: 0.4rem 0; margin: 0; padding: 0; list-style: none; font-size: 0.8125rem }
li { display: flex; align-items: center; margin: 0 }
li span { padding: 0.15rem 0.6rem; border: 1px solid var(--border); border-radius: 1rem; background: var(--background) }
li:not(:last-child)::after { content: ""; width: 0.9rem; border-top: 2px solid var(--border) }
