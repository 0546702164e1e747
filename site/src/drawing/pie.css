.pie { flex: none; width: 6.5rem }
circle { fill: #a9743c; filter: drop-shadow(0 3px 0 #7d5228) }
path { fill: var(--share) }
