.banner .best { color: var(--gold); font-size: 2.6rem; font-weight: 800; line-height: 1.15 }
.trophy { color: var(--gold); font-weight: 600 }
.former { color: var(--board-muted) }
