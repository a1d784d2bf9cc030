.form-dialog { width: 30rem }
.form-dialog > h2 { margin-bottom: 1rem }

/* A preview's table needs more room than fields do. */
@media screen { .form-dialog:has(:global(.preview)) { width: 50rem } }
