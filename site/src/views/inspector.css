.inspector { width: 32rem }

header, .summary, li, form { display: flex; gap: 0.75rem; justify-content: space-between }
header { align-items: start }
form { align-items: end; flex-flow: row wrap; justify-content: start }
form button { align-self: end }
h2, p, ul, li { margin: 0 }
h2 { font: 700 1.7rem / 1.4 var(--font-date); overflow-wrap: anywhere }

.summary {
  background: color-mix(in srgb, var(--tone) 10%, transparent);
  border-radius: var(--radius);
  color: var(--tone);
  font-weight: 600;
  padding: 0.6rem 0.8rem;
}

ul { padding: 0 }
ul:empty { display: none }
li { align-items: center; border-bottom: 1px solid var(--border); padding: 0.45rem 0 }
li span { color: var(--tone); font-size: 0.85rem; margin-inline-start: 0.3rem }
li small { color: var(--muted-foreground); display: block }
.struck b { color: var(--muted-foreground); font-weight: 400; text-decoration: line-through }
button[aria-pressed="true"] { background: var(--chosen); color: var(--panel) }

.batch { --gap: 0.4rem; border-top: 1px solid var(--border); display: grid; gap: 0.5rem; padding-top: 0.8rem }
.batch small { display: block }
