main {
  align-items: center;
  display: grid;
  gap: 3.5rem;
  grid-template-columns: repeat(auto-fit, minmax(min(26rem, 100%), 1fr));
  margin: 0 auto;
  max-width: 76rem;
  padding: clamp(1.5rem, 7vh, 5rem) clamp(0.75rem, 3vw, 2rem);
}

.pitch { display: grid; gap: 1.25rem }
.pitch > * { margin: 0 }
.pitch p { color: var(--muted-foreground); font-size: 1.1rem; line-height: 1.55 }

h1 { font-size: clamp(2.2rem, 5vw, 3.5rem); letter-spacing: -0.02em; line-height: 1.08 }
h1 .written { color: var(--primary-text); font-size: 0.85em; letter-spacing: -0.06em }

path { fill: none; stroke: var(--tone); stroke-linecap: round; stroke-width: 3 }
text { fill: var(--tone, currentColor); font-size: 18px; font-weight: 600 }
.source { font-family: var(--font-date) }

form { display: grid; gap: 1rem; grid-template-columns: minmax(0, 1fr); max-width: none }

textarea {
  field-sizing: fixed;
  font: 0.9rem / 1.7 var(--font-date);
  height: 17rem;
  max-height: none;
  tab-size: 13;
}

ul {
  color: var(--muted-foreground);
  display: grid;
  gap: 1.5rem 2.5rem;
  grid-column: 1 / -1;
  grid-template-columns: repeat(auto-fit, minmax(14rem, 1fr));
  list-style: none;
  margin: 0;
  padding: 0;
}

li { border-top: 2px solid var(--foreground); margin: 0; padding-top: 0.8rem }
h2 { color: var(--foreground); font-size: 1.25rem; margin-bottom: 0.25rem }
