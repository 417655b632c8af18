b { color: var(--tone) }
