h1 :global(.badge) { vertical-align: middle; letter-spacing: normal }
.shares :global(td.key-figure) { font-weight: 650 }

/* A figure is never broken, so its box grows to fit it. */
.stats { display: flex; flex-wrap: wrap }
.stats > div { flex: 1 1 9rem; min-width: min-content }
.figure { overflow-wrap: normal }
