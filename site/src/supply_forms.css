.supply-form { max-width: 42rem }
.needs { display: grid; gap: .5rem }
.need { display: grid; grid-template-columns: repeat(3, minmax(0, 1fr)); align-items: baseline; gap: .75rem }
.need input { width: 100%; text-align: end }
.need > :is(span, output):not(:first-child) { padding-inline: .75rem; text-align: end }
.need.total { padding-top: .6rem; border-top: 1px solid var(--border); font-weight: 650 }
.need output { overflow-wrap: normal }

/* On a phone a department's name has a line to itself, which leaves its two figures room. */
@media (max-width: 34rem) {
  .supply-form .side-by-side { grid-template-columns: none }
  .need { grid-template-columns: repeat(2, minmax(0, 1fr)); row-gap: .25rem }
  .need > :first-child { grid-column: 1 / -1 }
}
