/* The tabs stand over the columns of the threads, between two margins of this width. */
.board { --margin: 9.5rem }

.board :global([role="tablist"]) {
  border: 0;
  box-shadow: none;
  display: grid;
  gap: 0;
  grid-template-columns: repeat(6, minmax(0, 1fr));
  margin: 0 var(--margin);
}

.board :global([role="tab"]) {
  align-content: center;
  border: 0;
  border-radius: 10px 10px 0 0;
  box-shadow: none;
  color: var(--foreground);
  display: grid;
  font-size: 0.85rem;
  font-weight: 600;
  gap: 0;
  height: auto;
  margin: 0;
  padding: 0.55rem 0.2rem;
  white-space: normal;
}

.board :global([role="tab"]:hover) { background: var(--muted) }
.board :global([role="tab"][aria-selected="true"]) { background: var(--primary); color: var(--primary-foreground) }
.board :global([role="tab"]) small { color: inherit; font-size: 0.85rem; font-weight: 400 }
.board :global([role="tabpanel"]) { margin: 0; padding: 0 }

.report {
  background: color-mix(in srgb, var(--settled) 7%, transparent);
  border-radius: 10px;
  display: grid;
  gap: 0.9rem;
  padding: 1.1rem 1.25rem;
}

p, h3, ul, li { margin: 0 }

article {
  border-top: 1px solid color-mix(in srgb, var(--settled) 20%, transparent);
  display: grid;
  gap: 0.5rem;
  grid-template-columns: 7.75rem minmax(0, 1fr);
  padding-top: 0.9rem;
}

h3 { font-size: 1rem; overflow-wrap: anywhere }
h3 small { color: var(--muted-foreground); display: block; font-weight: 400 }
.lines { align-content: start; display: grid; gap: 0.4rem }
ul { display: flex; flex-wrap: wrap; font-size: 0.9rem; gap: 0.4rem; list-style: none; padding: 0 }
li { background: var(--panel); border-radius: 6px; padding: 0.15rem 0.55rem }
li.muted { background: none }

@media (width < 68rem) {
  .board { --margin: 0rem }
}

@media (width < 40rem) {
  .board :global([role="tablist"]) { grid-template-columns: repeat(3, 1fr); margin-bottom: 0.75rem }
  .board :global([role="tab"]) { border-radius: 10px }
  article { grid-template-columns: minmax(0, 1fr) }
}
