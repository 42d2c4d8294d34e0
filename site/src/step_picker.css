.step-number { min-width: 1.25rem; color: var(--muted-foreground); font-variant-numeric: tabular-nums }
.step-name { flex: 1 }
