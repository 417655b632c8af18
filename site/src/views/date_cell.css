.date {
  background: color-mix(in srgb, var(--tone) 11%, transparent);
  border-radius: 6px;
  color: var(--tone);
  cursor: pointer;
  display: inline-block;
  font-family: var(--font-date);
  font-weight: 600;
  padding: 0.2rem 0.45rem;
}

.date:hover { background: color-mix(in srgb, var(--tone) 22%, transparent) }
small { margin-inline-start: 0.6rem }
