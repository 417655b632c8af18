.parts {
  display: grid;
  gap: 1.5rem 2rem;
  grid-template-columns: repeat(auto-fit, minmax(14rem, 1fr));
}

.part { align-content: start; display: grid; gap: 0.6rem; grid-template-columns: minmax(0, 1fr); outline: none }
h3 { font-size: 0.95rem; margin: 0 }
select { width: 100% }

.chips { display: flex; flex-wrap: wrap; gap: 0.4rem }
.chip { border: 1px solid var(--border); border-radius: var(--radius); padding: 0.3rem 0.6rem }

.chip:has(:checked), .hint {
  background: color-mix(in srgb, var(--settled) 11%, transparent);
  border-color: transparent;
}

.line { align-items: center; display: flex; gap: 0.5rem }
.line input { flex: 1; min-width: 0; width: 4rem }

.hint {
  align-items: center;
  border-radius: var(--radius);
  display: flex;
  justify-content: space-between;
  padding: 0.15rem 0.2rem 0.15rem 0.7rem;
}
