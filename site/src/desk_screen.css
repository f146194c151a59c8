.docket { display: grid; grid-template-columns: 6rem minmax(0, 1fr) 22rem; gap: 0.75rem 1.25rem; align-items: start }
.clock { font-size: 1.7rem; line-height: 1 }
.facts { display: grid; gap: 0.25rem; margin: 0 }
.decide { --gap: 0.6rem }

.race { display: grid; gap: 1rem }
.race > *, .together p { margin: 0 }
.race > :is(.docket, .together) { padding-top: 1rem; border-top: 1px solid var(--border) }
.together { --gap: 0.6rem }

@media (max-width: 56rem) {
  .docket { grid-template-columns: minmax(0, 1fr) }
}
