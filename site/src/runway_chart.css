.runway { position: relative; display: grid; gap: .7rem; padding: 2rem 0 .75rem }
.rate, .flight-mark { position: relative }
.rate p, .flight-mark p { margin: 0 0 .2rem }
.length { height: .8rem; border-radius: 0 .4rem .4rem 0 }
.approach { display: flex; justify-content: end; padding: 0 .2rem .15rem 0; border-right: 3px solid; border-bottom: 2px dotted; color: var(--primary-text) }

/* The shaded stretch ends where the ship arrives. */
.wait { position: absolute; inset: 0 auto 0 0; border-right: 2px dashed var(--primary-text); background: linear-gradient(90deg, transparent, color-mix(in srgb, var(--primary-text) 14%, transparent)) }
.wait span { position: absolute; top: .35rem; right: .5rem; display: flex; align-items: center; gap: .35rem; color: var(--primary-text); font-weight: 600; white-space: nowrap }
