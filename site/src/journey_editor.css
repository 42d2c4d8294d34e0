form { max-width: none }
.draft-miniatures { align-self: start }
.draft-miniatures h2, .draft-miniatures p { margin: 0 }
.draft-miniatures ul { display: grid; grid-template-columns: repeat(auto-fill, minmax(8rem, 1fr)); gap: 1rem; margin: 0; padding: 0; list-style: none }
.draft-miniatures li { display: grid; gap: 0.3rem; margin: 0 }
