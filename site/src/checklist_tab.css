.areas { display: grid; grid-template-columns: repeat(auto-fill, minmax(min(16rem, 100%), 1fr)); gap: 1rem }
.areas .card { padding: 1rem }
h2 { display: flex; justify-content: space-between; gap: 1rem; margin: 0 0 0.5rem; font-size: 1rem }
h2 small { font-weight: 400; white-space: nowrap }
label { display: flex; align-items: center; gap: 0.6rem; min-height: 2.5rem; margin: 0; border-top: 1px solid var(--border); opacity: 1 }
.name { flex: 1; overflow-wrap: anywhere }
.source-tag { max-width: 50%; overflow: hidden; text-overflow: ellipsis }
.new-wording { padding-block-end: 0.5rem; padding-inline-start: 1.6rem; border-top: 0 }
.new-wording small { display: block; font-weight: 400 }
