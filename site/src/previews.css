/* The two columns that wrap are kept wide enough for a long word or a billion. On paper, a name's
   gets the narrower width in style.css. */
.preview :global(td.wrap.numeric) { min-width: 7.5em }
@media screen { .preview :global(td.wrap) { min-width: 7.5em } }
