form { max-width: none }
.outlook { align-self: start }
.outlook h2, .outlook p { margin: 0 }
.outlook ul { display: grid; grid-template-columns: repeat(auto-fill, minmax(8rem, 1fr)); gap: 1rem; margin: 0; padding: 0; list-style: none }
.outlook li { display: grid; gap: 0.3rem; margin: 0 }
