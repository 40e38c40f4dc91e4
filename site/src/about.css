h2 { outline: none }
b { color: var(--gold) }
