@import "stet/look";

/* Jamaica's green, with its gold and black kept for the records themselves. */
@palette { color: #007a3d }

:root {
  --gold: #fed100;
  --board: #0c1f16;
  --board-line: #24402f;
  --board-text: #f5f7f0;
  --board-muted: #a9c2b1;
}

h1 { font-weight: 800; letter-spacing: -0.02em }
.shell > header { border-top: 4px solid var(--gold) }
.brand svg { fill: var(--gold) }

.short-form { max-width: 28rem }
.with-aside { display: grid; gap: 2rem; align-items: start; grid-template-columns: minmax(0, 1fr) }
@media (min-width: 56rem) {
  .with-aside { grid-template-columns: minmax(0, 1fr) 22rem; gap: 3rem }
}
.fields { display: grid; gap: 1rem; align-items: start; grid-template-columns: repeat(auto-fill, minmax(11rem, 1fr)) }

.clock { font-weight: 800; font-variant-numeric: tabular-nums; letter-spacing: -0.02em }
.list .clock { flex: none; min-width: 3.6rem; font-size: 1.1rem }

.sign-in { width: 100%; max-width: 24rem; margin-inline: auto }
.signed-out { visibility: hidden }
.sign-in-again { width: 26rem; border: 0; background: none; box-shadow: none }
.sign-in-again[open] { display: grid; gap: 1rem }
.sign-in-again > .row { order: -1 }
.sign-in-again::backdrop { background: var(--background) }
