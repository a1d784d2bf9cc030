.request { max-width: 46rem }
.request blockquote { margin: 0; border-inline-start: 3px solid var(--border); color: inherit }

.effect { display: flex; flex-wrap: wrap; gap: .5rem 2.5rem; margin: 0 }
.effect > div { display: block }
.effect dt { color: var(--muted-foreground); font-size: .9em }
.effect dd { margin: 0; font-size: 1.15em; font-weight: 600 }
