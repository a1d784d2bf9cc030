/* A search counts the spaces in a name or a note, so they're shown as they were typed. */
.ledger :global(tbody tr > *) { white-space-collapse: preserve }
.undone { color: var(--muted-foreground); text-decoration: line-through }

@media print {
  /* Paper has no use for the column of Undo buttons, whose label is "Actions". */
  .ledger :global(:is(th[aria-label="Actions"], td[data-label="Actions"])) { display: none }

  /* Its room goes to the words. 7.4em keeps a name such as "Underground" whole, and the notes'
     column needs more since it's indented. With 8em for the change, that's about all of upright A4. */
  .ledger :global(table td:not(.numeric)) { min-width: 7.4em }
  .ledger :global(table td.wrap) { min-width: 9em }
}
