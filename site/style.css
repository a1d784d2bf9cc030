@import "stet/look";

/* The build works out the page's colors from this one. `stet doc PAGE-PARTS.look` has the other settings, and the classes. */
@palette { color: #1d5c8c; gray: cool }

.sign-in { width: 100%; max-width: 24rem; margin-inline: auto }
.signed-out { visibility: hidden }
.sign-in-again { width: 26rem; border: 0; background: none; box-shadow: none }
.sign-in-again[open] { display: grid; gap: 1rem }
.sign-in-again > .row { order: -1 }
.sign-in-again::backdrop { background: var(--background) }

:root { --polar-night: linear-gradient(160deg, #0a1c33 0%, #123a5c 60%, #17607a 100%) }

.doorway { display: grid; align-content: center; min-height: 100dvh; padding: 1rem; background: var(--polar-night) }
.short-form { max-width: 30rem }
.shell .account { flex-wrap: wrap }
.account a { display: flex; align-items: center; gap: .5rem; color: inherit; text-decoration: none }
nav .badge { padding-inline: .45rem; border-radius: 1rem; background: #ffc266; color: #3d2600; font-weight: 650 }
.form-dialog { width: 30rem }
@media screen { .form-dialog:has(.preview) { width: 50rem } }
.form-dialog > h2 { margin-bottom: 1rem }

/* A form on one line. Its button lines up with the fields, and stays put when one gets a message. */
.inline-form { display: flex; flex-flow: row wrap; align-items: start; gap: .75rem }
.inline-form:not(.short-form) { max-width: 46rem }
.inline-form > div { flex: 1 1 11rem }
.inline-form > div + div { flex-grow: 3 }
.inline-form > button { margin-top: calc(1lh + .3rem) }

h1 .badge { vertical-align: middle; letter-spacing: normal }
td.key-figure { font-weight: 650 }

.bar { display: flex; height: .45rem; overflow: hidden; border-radius: 1rem; background: var(--border) }
.fill-primary { background: var(--primary-text) }
.fill-success { background: light-dark(#2f8f6b, #58c79c) }
.fill-warning { background: light-dark(#d08512, #f0b458) }
.fill-danger { background: var(--destructive) }
.gauge { display: inline-grid; grid-template-columns: 6rem 2.6rem; align-items: center; gap: .4rem; text-align: end }

.fly-in ul { display: grid; gap: .35rem; margin: .25rem 0 0; padding: 0; list-style: none }
.fly-in li { display: flex; flex-wrap: wrap; align-items: center; gap: .1rem .75rem }
.fly-in ul + p { margin-top: .75rem }
.fly-in .awaited { flex-basis: 100% }
.fly-in .lack { font-size: 1.1em }
@media print { .fly-in .button { display: none } }

.flight-form { max-width: 52rem }
.cargo-fields { display: grid; grid-template-columns: repeat(auto-fill, minmax(11rem, 1fr)); align-items: start; gap: .75rem }

.supply-form { max-width: 42rem }
.side-by-side { display: grid; grid-template-columns: repeat(auto-fit, minmax(9rem, 1fr)); gap: .75rem }
.needs { display: grid; gap: .5rem }
.need { display: grid; grid-template-columns: repeat(3, minmax(0, 1fr)); align-items: baseline; gap: .75rem }
.need input { width: 100%; text-align: end }
.need > :is(span, output):not(:first-child) { padding-inline: .75rem; text-align: end }
.need.total { padding-top: .6rem; border-top: 1px solid var(--border); font-weight: 650 }
@media (max-width: 34rem) {
  .supply-form .side-by-side { grid-template-columns: none }
  .need { grid-template-columns: repeat(2, minmax(0, 1fr)); row-gap: .25rem }
  .need > :first-child { grid-column: 1 / -1 }
}

.request { max-width: 46rem }
.request blockquote { margin: 0; border-inline-start: 3px solid var(--border); color: inherit }
.effect { display: flex; flex-wrap: wrap; gap: .5rem 2.5rem; margin: 0 }
.effect > div { display: block }
.effect dt { color: var(--muted-foreground); font-size: .9em }
.effect dd { margin: 0; font-size: 1.15em; font-weight: 600 }

small.warning { color: light-dark(#8a5400, #f0b458) }
.note { display: block }

/* A search counts the spaces in a name or a note, so they're shown as they were typed. */
.ledger tbody tr > * { white-space-collapse: preserve }
.undone { color: var(--muted-foreground); text-decoration: line-through }

/* No name or figure is cut short. A word that's too long for its line is broken, and a figure is given room. */
body { overflow-wrap: anywhere }
.list small, .status, .account a { white-space: normal }
.stats { display: flex; flex-wrap: wrap }
.stats > div { flex: 1 1 9rem; min-width: min-content }
.figure, output, .data-table .numeric { overflow-wrap: normal }
.data-table td:has(> .amount) { min-width: 8em; overflow-wrap: anywhere }

/* A table's columns are as wide as what's in them. On screen it scrolls if they don't fit, and on paper they wrap. */
.data-table table { table-layout: auto; min-width: 0 }
.ration-sheet th.numeric { white-space: normal }
.preview td.wrap { min-width: 7.5em }
@media screen { .paper-only { display: none } }
@media print {
  .screen-only, .shell .account { display: none }
  .data-table .numeric { white-space: normal }
  .data-table td:not(.numeric) { min-width: 6em }
  .ledger table td:not(.numeric) { min-width: 7.4em }
  .ledger table td.wrap { min-width: 9em }
  .ledger tr > :nth-child(7) { display: none } /* the Undo buttons */
  .paper-only + .paper-only { margin-top: 2.5rem }
  .ration-sheet th.numeric { max-width: 8.6em; overflow-wrap: break-word }
  .ration-sheet th { color: inherit; font-weight: 650 }
}
