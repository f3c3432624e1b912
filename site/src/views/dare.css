.dare { margin-bottom: 1.1rem; padding: 0.6rem 1rem; background: var(--gold) }
p { flex: 1 1 16rem; margin: 0 }
