.allowances { display: grid; grid-template-columns: repeat(auto-fill, minmax(min(100%, 15rem), 1fr)); align-items: start; gap: 1rem; margin-top: .75rem; padding: 0; list-style: none }
.allowance { display: grid; gap: .6rem; margin: 0; padding: 1rem }
.allowance :is(p, dl) { margin: 0 }
.allowance .row { gap: .25rem }
h3 a { color: inherit; text-decoration: none }
h3 a:hover { text-decoration: underline }

.left { color: var(--muted-foreground) }
.left strong { color: var(--foreground); font-size: 1.9rem; letter-spacing: -.02em; line-height: 1.1 }
.terms { display: flex; flex-wrap: wrap; justify-content: space-between; gap: .25rem .75rem; font-size: .9em }
.terms div { display: block }
.terms dt { color: var(--muted-foreground) }
.terms dd { margin: 0; font-weight: 600 }

form { gap: .6rem }
fieldset { display: contents }
.draw-row { display: flex; align-items: start; gap: .5rem }
.draw-row > div { flex: 1; min-width: 0 }
.draw-row input { width: 100% }
