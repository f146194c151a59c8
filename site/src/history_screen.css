.reign { display: grid; grid-template-columns: 4.6rem minmax(0, 1fr) auto; gap: 0.25rem 0.75rem }
.reign .clock { font-size: 1.4rem; line-height: 1.1 }
.holders { display: grid; gap: 0.6rem }
.holders small { display: block }
.holders :is(a, .badge) { margin-inline-end: 0.5rem }
.span { color: var(--muted-foreground) }
.current .span { color: var(--primary-text); font-weight: 600 }

@media (max-width: 36rem) {
  .span { grid-column: 2 }
}
