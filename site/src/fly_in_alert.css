ul { display: grid; gap: .35rem; margin: .25rem 0 0; padding: 0; list-style: none }
li { display: flex; flex-wrap: wrap; align-items: center; gap: .1rem .75rem }
ul + p { margin-top: .75rem }
.lack { font-size: 1.1em }
.awaited { flex-basis: 100% }
@media print { .button { display: none } }
