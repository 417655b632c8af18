h3 { font-size: 1.02rem; margin: 0 }
.dates { display: flex; flex-wrap: wrap; gap: 0.35rem }
.dates button[aria-pressed] { min-width: 6.4rem }
.dates button[aria-pressed="true"] { background: var(--chosen); color: var(--panel) }
