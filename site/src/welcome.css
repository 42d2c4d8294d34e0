.welcome { display: grid; grid-template-columns: minmax(0, 1fr); gap: 1.5rem 4rem; align-content: center; min-height: 90dvh; padding: 2rem 1rem }
.pitch :global(.mark) { width: 3rem; height: 3rem; padding: 0.55rem; border-radius: 0.75rem; background: var(--primary); color: var(--primary-foreground) }
h1 { margin: 1rem 0 0.5rem; font-size: 2.25rem; line-height: 1.1 }
p { margin: 0; font-size: 1.125rem; color: var(--muted-foreground) }

@media (min-width: 56rem) {
  .welcome { grid-template-columns: minmax(0, 34rem) 24rem; justify-content: center }
  .form { grid-area: 1 / 2 / span 2; align-self: center }
}
