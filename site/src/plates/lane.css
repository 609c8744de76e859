.scene { outline: 1px solid var(--ink) }
