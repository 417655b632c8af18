.alert { align-items: center; display: flex; flex-wrap: wrap; gap: 0.5rem 1rem; justify-content: space-between }

.questions { display: grid; gap: 1rem; grid-template-columns: repeat(auto-fit, minmax(min(28rem, 100%), 1fr)) }
.questions:empty { display: none }

article { align-content: start; display: grid; gap: 1rem }
header { align-items: start; display: flex; gap: 0.5rem; justify-content: space-between }
header button { flex: none }
h3 { font-size: 1.02rem }
h3, p { margin: 0; max-width: none }

.choices { display: grid; gap: 0.75rem; grid-template-columns: repeat(auto-fit, minmax(13rem, 1fr)) }

.choice {
  align-content: start;
  border: 2px solid var(--border);
  border-radius: 12px;
  cursor: pointer;
  display: grid;
  font-size: 0.93rem;
  gap: 0.2rem;
  justify-content: start;
  padding: 0.85rem 1rem;
  text-align: start;
  white-space: normal;
}

.choice:hover, .choice[aria-pressed="true"] { border-color: var(--tone) }
.choice[aria-pressed="true"] { background: color-mix(in srgb, var(--tone) 8%, transparent) }
.choice[aria-pressed="true"] b::after { content: " ✓" / "" }
.choice b { color: var(--tone); font-size: 1.1rem; margin-bottom: 0.2rem }
.choice small { color: var(--muted-foreground) }
.choice strong { color: var(--foreground); white-space: nowrap }
.total { margin-top: 0.4rem }
.swap { --tone: var(--chosen) }

.dispute { display: grid; font-size: 0.9rem; gap: 0.3rem }
.dispute p:first-child { color: var(--rejected); font-weight: 600 }

@media (width < 40rem) {
  .swap header { display: grid; grid-template-columns: minmax(0, 1fr) }
  .swap header button { justify-self: end }
}
