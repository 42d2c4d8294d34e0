.language-cards {
  display: grid; grid-template-columns: repeat(auto-fill, minmax(min(19rem, 100%), 1fr)); gap: 1rem;
  padding: 0; list-style: none;
}

.setup { display: flex; flex-wrap: wrap; gap: 1rem 3rem; padding: 0; list-style: none }
.setup li { display: flex; gap: 0.5rem; margin: 0 }
.setup li > :global(svg) { margin-top: 0.2rem }
.setup li > div { display: grid; font-weight: 500 }
.setup small { color: var(--muted-foreground); font-weight: 400 }
