.sheet-row { display: grid; grid-template-columns: minmax(0, 1fr) clamp(5.5rem, 25%, 9rem) auto; gap: 0.5rem; align-items: start }
.sheet-row > button { margin-top: 1.6rem }
