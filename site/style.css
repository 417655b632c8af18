@import "stet/look";

@palette { color: #0f766e; gray: warm }

:root {
  --radius: 10px;
  --font-size: 15px;
  --font-heading: "Iowan Old Style", Charter, "Palatino Linotype", Georgia, "Liberation Serif", serif;
  --font-date: ui-monospace, "SF Mono", Menlo, Consolas, "Liberation Mono", monospace;
  --paper: light-dark(#f8f5ee, #171614);
  --panel: light-dark(#fff, #211f1c);

  --settled: light-dark(#0f766e, #4fd1c0);
  --chosen: light-dark(#2f5fc4, #8fb2ff);
  --open: light-dark(#935700, #f2b84b);
  --rejected: light-dark(#b42318, #ff8d80);
}

html { background: var(--paper); scroll-padding-top: 7rem }
h2 { font-family: var(--font-heading) }

/* Anything that shows an outcome or a format takes its color from --tone. */
[data-outcome="settled"] { --tone: var(--settled) }
[data-outcome="chosen"] { --tone: var(--chosen) }
[data-outcome="open"], [data-outcome="odd"] { --tone: var(--open) }
[data-outcome="rejected"] { --tone: var(--rejected) }
[data-format^="day"] { --tone: light-dark(#0b7f76, #4fd1c0) }
[data-format^="month"] { --tone: light-dark(#c2366f, #f58bb0) }
[data-format^="year"] { --tone: light-dark(#6d4bc4, #b9a2f7) }
[data-format="from_1900"] { --tone: light-dark(#1f6fb5, #7dbdf5) }
[data-format="from_1904"] { --tone: light-dark(#a85a14, #eaa566) }

.panel {
  background: var(--panel);
  border: 1px solid var(--border);
  border-radius: 14px;
  padding: 1.25rem;
}

.panel tr:not(:hover) { --row-background: var(--panel) }

.written {
  font-family: var(--font-date);
  font-size: 0.94em;
}
