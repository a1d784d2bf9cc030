.banner { display: grid; gap: .75rem; padding: 1.25rem 1.5rem; border-radius: calc(var(--radius) * 1.5); background: var(--polar-night); color: #d5e6f3 }
.banner p { margin: 0 }
.summary { display: flex; flex-wrap: wrap; align-items: end; justify-content: space-between; gap: .25rem 2rem }
.countdown { color: white; font-size: clamp(1.4rem, 4vw, 2rem); font-weight: 650; letter-spacing: -.02em; line-height: 1.25 }
.slip { color: #ffd08a }

.crossing { display: flex; align-items: end; gap: .6rem; color: white }
.shore { flex: none; width: 2rem; height: 2rem }
.ice { display: flex; flex: 1; gap: 4px; min-width: 0; padding-bottom: 3px }
.ice.packed { gap: 1px }
.floe { flex: 1; height: .7rem; background: #b9dcf2; clip-path: polygon(10% 0, 84% 15%, 100% 100%, 0 100%) }
.floe:nth-child(3n) { clip-path: polygon(16% 30%, 90% 0, 100% 100%, 0 100%) }
.floe.added { background: #ffc266 }

@media (min-width: 60rem) { .facts { text-align: end } }
@media print { .banner, .countdown, .slip { padding: 0; background: none; color: black } .crossing { display: none } }
