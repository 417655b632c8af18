header {
  align-items: center;
  background: var(--paper);
  border-bottom: 1px solid var(--border);
  display: flex;
  flex-wrap: wrap;
  gap: 0.5rem 2rem;
  justify-content: space-between;
  min-height: 3.75rem;
  padding: 0.5rem max(clamp(0.75rem, 3vw, 2rem), 50vw - 36rem);
  position: sticky;
  top: 0;
  z-index: 10;
}

.name, .tools { align-items: center; display: flex; gap: 0.25rem }
.name { font: 700 1.15rem var(--font-heading); gap: 0.6rem }

.tally { color: inherit; text-decoration: none; display: grid; flex: 0 1 26rem; gap: 0.3rem }
.counts { display: flex; font-size: 0.85rem; gap: 0.75rem; justify-content: space-between }
.counts b { color: var(--tone); font-size: 1rem }
.meter { background: var(--border); border-radius: 3px; display: flex; height: 6px; overflow: hidden }
.meter i { background: var(--tone); transition: flex-grow 0.4s }
.meter [data-outcome="open"] { background: #eba82a }

@media (width < 60rem) {
  header { column-gap: 0.5rem }
  .tally { flex-basis: 100%; order: 1 }
}

@media (width < 30rem) {
  header:has(.tools) .name span { display: none }
}
