.loom { display: grid }

.habit {
  align-items: center;
  display: grid;
  grid-template-columns: var(--margin) minmax(0, 1fr) var(--margin);
}

.first { border-top: 1px solid var(--border) }
.office, .outcome { display: grid; gap: 0.1rem; overflow-wrap: anywhere }
.office { padding-inline-end: 0.5rem }
.outcome { padding-inline-start: 1rem }
.outcome b { color: var(--tone) }
.outcome label { color: var(--muted-foreground); font-size: 0.8rem; font-weight: 400; gap: 0.35rem }

.threads { height: 4.5rem; position: relative }

/* This band carries the selected tab down to its report. */
.threads::before {
  background: color-mix(in srgb, var(--settled) 7%, transparent);
  content: "";
  inset: 0 auto 0 calc(var(--selected) * 100% / 6);
  position: absolute;
  width: calc(100% / 6);
}

svg { height: 100%; max-width: none; overflow: visible; position: absolute; width: 100% }

polyline {
  fill: none;
  stroke: var(--tone);
  stroke-linecap: round;
  stroke-linejoin: round;
  stroke-width: 2.5px;
  vector-effect: non-scaling-stroke;
}

.label {
  align-items: center;
  color: var(--tone);
  display: flex;
  font-size: 0.8rem;
  font-weight: 600;
  gap: 0.25rem;
  padding: 0 0.25rem;
  position: absolute;
  translate: 0 -50%;
  white-space: nowrap;
}

.label s { text-decoration-color: color-mix(in srgb, var(--tone) 55%, transparent) }
.label:not(.cut) { background: var(--panel); border-radius: 6px }
.label:not(.cut) s { text-decoration: none }

@media (prefers-reduced-motion: no-preference) {
  .threads { animation: unwind 1.4s ease-out }
  .threads::before { transition: left 0.2s }
}

@keyframes unwind {
  from { clip-path: inset(0 100% 0 0) }
  to { clip-path: inset(0) }
}

@media (width < 68rem) {
  .habit { align-items: start; grid-template-columns: 1fr auto; padding-top: 0.6rem }
  .threads { grid-column: 1 / -1; order: 1 }
  .outcome { justify-items: end }
  .label[data-stage="answers"] s { display: none }
}

@media (width < 40rem) {
  .label s { display: none }
}
