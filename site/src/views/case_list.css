h3 { font-size: 1.02rem; margin: 0 }
.badge { background: color-mix(in srgb, var(--tone) 12%, transparent); color: var(--tone) }
.dates { display: flex; flex-wrap: wrap; gap: 0.35rem }
.dates button[aria-pressed] { min-width: 6.4rem }
.dates button[aria-pressed="true"] { background: var(--chosen); color: var(--panel) }
