header {
  align-items: center;
  background: var(--paper);
  border-bottom: 1px solid var(--border);
  display: flex;
  flex-wrap: wrap;
  gap: 0.5rem 2rem;
  justify-content: space-between;
  min-height: 3.75rem;
  padding: 0.5rem max(clamp(0.75rem, 3vw, 2rem), 50vw - 36rem);
  position: sticky;
  top: 0;
  z-index: 10;
}

.name, .tools { align-items: center; display: flex; gap: 0.25rem }
.name { font: 700 1.15rem var(--font-heading); gap: 0.6rem }
