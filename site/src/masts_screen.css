header input { width: 12rem }
.mast-cards { display: grid; grid-template-columns: repeat(auto-fill, minmax(min(19rem, 100%), 1fr)); gap: 1rem; padding: 0; list-style: none }
.mast-cards li { display: grid; margin: 0 }
.card { color: inherit; text-decoration: none; overflow-wrap: anywhere }
.card:hover { border-color: var(--primary) }
