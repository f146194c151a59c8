svg { flex: 1 1 24rem; min-width: 0; max-width: 40rem }
path { fill: none; stroke: var(--gold); stroke-width: 2.5; stroke-linejoin: round }
circle { fill: var(--gold); stroke: var(--board); stroke-width: 2 }
line { stroke: var(--board-line); stroke-dasharray: 4 4 }
text { fill: var(--board-muted); font-size: 12px }

/* The picture shrinks to fit a phone, so its labels have to grow. */
@media (max-width: 36rem) {
  text { font-size: 20px }
}
