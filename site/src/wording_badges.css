.wording-counts { --gap: 0.4rem; margin: 0 }
.out-of-date { margin: 0 0 0.4rem }

/* In the checklist, this lines up with the screen's name. */
:global(label) + .out-of-date { padding-inline-start: 1.6rem }
