/* The rules that several files' views share. Any other is in the .css file beside its view. */
@import "stet/look";

/* The build works out the page's colors from this one. `stet doc PAGE-PARTS.look` has the other settings, and the classes. */
@palette { color: #1d5c8c; gray: cool }

:root { --polar-night: linear-gradient(160deg, #0a1c33 0%, #123a5c 60%, #17607a 100%) }

/* ## Text */

/* No name is cut short. A word that's too long for its line is broken, and the look's one-line parts wrap. */
body { overflow-wrap: anywhere }
.list small, .status { white-space: normal }

small.warning { color: light-dark(#8a5400, #f0b458) }
.note { display: block }

/* ## Forms */

.short-form { max-width: 30rem }
.side-by-side { display: grid; grid-template-columns: repeat(auto-fit, minmax(9rem, 1fr)); gap: .75rem }

/* A form on one line. Its button lines up with the fields, and stays put when one gets a message. */
.inline-form { display: flex; flex-flow: row wrap; align-items: start; gap: .75rem }
.inline-form:not(.short-form) { max-width: 46rem }
.inline-form > div { flex: 1 1 11rem }
.inline-form > div + div { flex-grow: 3 }
.inline-form > button { margin-top: calc(1lh + .3rem) }

/* ## Bars */

.bar { display: flex; height: .45rem; overflow: hidden; border-radius: 1rem; background: var(--border) }
.fill-primary { background: var(--primary-text) }
.fill-success { background: light-dark(#2f8f6b, #58c79c) }
.fill-warning { background: light-dark(#d08512, #f0b458) }
.fill-danger { background: var(--destructive) }

/* ## Tables */

/* A data table would cut its cells. Here its columns are as wide as what's in them, and it scrolls if they don't fit. */
.data-table table { table-layout: auto; min-width: 0 }

/* A figure is never broken. A long unit after one may be, so its cell is kept wide enough for a billion. */
.data-table .numeric { overflow-wrap: normal }
.data-table td:has(> .amount) { min-width: 8em; overflow-wrap: anywhere }

/* Paper can't be scrolled, so cells wrap. Without a least width, words would be squeezed to a letter a line. */
@media print {
  .data-table .numeric { white-space: normal }
  .data-table td:not(.numeric) { min-width: 6em }
}
