.masthead { gap: 1.25rem 2rem; align-items: center }
.masthead hgroup { flex: 1 1 22rem }
.masthead h1 { font-size: clamp(1.7rem, 4vw, 2.4rem); font-style: italic; line-height: 1.1 }

.newest {
  display: flex; align-items: center; gap: 1rem; padding: 0.75rem 1.1rem;
  border-radius: var(--radius); background: var(--gold); color: var(--board); text-decoration: none;
}
.newest .clock { font-size: 2.1rem }
.newest :is(small, strong) { display: block; color: inherit }

h2 { padding: 0.9rem 1.25rem; color: var(--gold); font-style: italic; font-weight: 800; letter-spacing: 0.1em; text-transform: uppercase }
h3 { align-self: center; padding: 0.75rem 1.25rem }
.lane small { display: block; color: var(--board-muted); font-size: 0.8rem; font-weight: 400 }

.lane { display: grid; grid-template-columns: 8.5rem repeat(3, minmax(0, 1fr)); border-top: 1px solid var(--board-line) }

.plaque {
  display: grid; grid-template: "event holders" auto "clock holders" 1fr / 5.6rem minmax(0, 1fr);
  column-gap: 0.75rem; padding: 0.9rem 1.1rem;
  border-inline-start: 1px solid var(--board-line); color: inherit; text-decoration: none;
}
.plaque:is(:hover, :focus-visible) { background: var(--board-line); outline-color: var(--gold); outline-offset: -2px }
.plaque .eyebrow { grid-area: event; color: var(--board-muted); text-transform: none }
.plaque .clock { grid-area: clock; color: var(--gold); font-size: 2rem; line-height: 1.1 }
.plaque .vacant { color: var(--board-muted); font-weight: 400 }
.holders { grid-area: holders; align-self: center; line-height: 1.3; overflow-wrap: anywhere }
.holders strong { display: block }

@media (max-width: 58rem) {
  .newest { flex-grow: 1 }
  .lane { grid-template-columns: minmax(0, 1fr); padding-bottom: 0.5rem }
  h3 { display: flex; align-items: baseline; gap: 0.6rem; padding-bottom: 0.25rem }
  .plaque { grid-template: "event clock holders" / 3rem 4.4rem minmax(0, 1fr); align-items: center; padding: 0.5rem 1.25rem; border: 0 }
  .plaque .clock { font-size: 1.55rem }
}
