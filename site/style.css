@import "stet/look";

/* Jamaica's green, with its gold and black kept for the records themselves. */
@palette { color: #007a3d }

:root {
  --gold: #fed100;
  --board: #0c1f16;
  --board-line: #24402f;
  --board-text: #f5f7f0;
  --board-muted: #a9c2b1;
}

h1 { font-weight: 800; letter-spacing: -0.02em }
:where(.honour-board, .timeline, .docket, form) :where(p, h2, h3) { margin: 0 }
.shell > header { border-top: 4px solid var(--gold) }
.brand svg { fill: var(--gold) }
.count { margin-inline-start: 0.35rem; padding: 0 0.4rem; border-radius: 1rem; background: var(--gold); color: var(--board); font-weight: 700 }

/* On a tablet, an official's six links need the whole bar. */
@media (max-width: 68rem) {
  .account-name { display: none }
}
@media (44rem < width <= 56rem) {
  .shell > header nav svg { display: none }
}

.switch [aria-current] { border-color: var(--primary); background: var(--primary); color: var(--primary-foreground) }
.short-form { max-width: 28rem }
.with-aside { display: grid; padding-top: 0.75rem; gap: 2rem; align-items: start; grid-template-columns: minmax(0, 1fr) }
@media (min-width: 56rem) {
  .with-aside { grid-template-columns: minmax(0, 1fr) 22rem; gap: 3rem }
}
.fields { display: grid; gap: 1rem; align-items: start; grid-template-columns: repeat(auto-fill, minmax(11rem, 1fr)) }
:is(.fields, .sheet-row) input { width: 100% }

.clock { font-weight: 800; font-variant-numeric: tabular-nums; letter-spacing: -0.02em }
.list .clock { flex: none; min-width: 4rem; font-size: 1.1rem }
.eyebrow { font-size: 0.75rem; font-weight: 700; letter-spacing: 0.04em }
.badge.protest { background: var(--gold); color: var(--board) }
.badges { display: inline-flex; flex-wrap: wrap; gap: 0.25rem }

/* Records are gold on near-black in both light and dark mode, like the board in a school hall. */
.honour-board {
  overflow: hidden; border: 1px solid var(--board-line); border-radius: calc(var(--radius) * 1.5);
  background: var(--board); color: var(--board-text); print-color-adjust: exact; break-inside: avoid;
}
.banner { display: flex; flex-wrap: wrap; align-items: center; justify-content: space-between; gap: 1.25rem 3rem; padding: clamp(1.25rem, 3vw, 2rem) }
.banner .eyebrow { color: var(--board-muted); font-size: 0.9rem }
.banner .clock { color: var(--gold); font-size: clamp(3.2rem, 8vw, 4.8rem); line-height: 1.05 }
.banner .name { max-width: 20rem; font-size: 1.25rem; font-weight: 700; overflow-wrap: anywhere }
.banner dl { display: flex; flex-wrap: wrap; gap: 1rem 2.5rem; margin: 0 }
.banner dt { color: var(--board-muted); font-size: 0.8rem }
.banner dd { margin: 0; font-size: 1.1rem; font-weight: 600; overflow-wrap: anywhere }
.banner dd a { color: var(--gold) }
.banner .struck { color: var(--board-muted); text-decoration: line-through }

.reason {
  margin: 0.4rem 0 0; padding: 0.6rem 0.8rem; border: 0; border-radius: var(--radius);
  background: var(--muted); color: var(--foreground); white-space: pre-line; overflow-wrap: anywhere;
}

/* A list whose items are dots on a line. */
.timeline { margin: 0; padding: 0; list-style: none }
.timeline > li { position: relative; margin: 0 0.4rem; padding: 0 0 1.5rem 1.4rem; border-left: 2px solid var(--border) }
.timeline > li:last-child { padding-bottom: 0; border-color: transparent }
.timeline > li::before {
  content: ""; position: absolute; top: 0.3rem; left: calc(-0.4rem - 1px); width: 0.8rem; height: 0.8rem;
  border-radius: 50%; background: var(--primary); box-shadow: 0 0 0 0.3rem var(--background);
}
.timeline > .current::before { background: var(--gold); outline: 2px solid var(--primary) }
.rule p { max-width: 38rem; margin-top: 0.3rem }

.sign-in { width: 100%; max-width: 24rem; margin-inline: auto }
.signed-out { visibility: hidden }
.sign-in-again { width: 26rem; border: 0; background: none; box-shadow: none }
.sign-in-again[open] { display: grid; gap: 1rem }
.sign-in-again > .row { order: -1 }
.sign-in-again::backdrop { background: var(--background) }
