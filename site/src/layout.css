.signed-out { visibility: hidden }
nav .badge { padding-inline: .45rem; border-radius: 1rem; background: #ffc266; color: #3d2600; font-weight: 650 }

/* A long name wraps, and isn't printed. */
.account { flex-wrap: wrap }
.account a { display: flex; align-items: center; gap: .5rem; color: inherit; text-decoration: none; white-space: normal }
@media print { .account { display: none } }
