/* A department's name wraps between its words. */
.ration-sheet :global(th.numeric) { white-space: normal }

@media screen { .paper-only { display: none } }

@media print {
  .screen-only { display: none }
  .paper-only + .paper-only { margin-top: 2.5rem }
  .ration-sheet :global(th) { color: inherit; font-weight: 650 }

  /* Five columns of 8.6em (`columns_on_paper`) leave upright A4 room for the supplies' names. A
     word is broken only if it's wider than that. */
  .ration-sheet :global(th.numeric) { max-width: 8.6em; overflow-wrap: break-word }
}
