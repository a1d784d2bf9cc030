/* The second column fits "100%", so that every bar begins in the same place. */
.gauge { display: inline-grid; grid-template-columns: 6rem 2.6rem; align-items: center; gap: .4rem; text-align: end }
