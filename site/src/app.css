.doorway { display: grid; align-content: center; min-height: 100dvh; padding: 1rem; background: var(--polar-night) }
