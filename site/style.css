@import "stet/look";

@palette { color: #0f766e; gray: warm }

:root {
  --radius: 0.625rem;
  --font-size: 15px;
  --font-display: "Iowan Old Style", Charter, Georgia, "Liberation Serif", serif;
  --paper: light-dark(#f8f5ef, #121110);
}

:root, body { background: var(--paper) }
h1, h2, h3, p, ul, dl, dd, li { margin: 0 }
ul { padding: 0; list-style: none }

.page {
  display: grid;
  grid-template-columns: minmax(0, 1fr);
  gap: 1.25rem;
  max-width: 78rem;
  margin-inline: auto;
  padding: 1rem clamp(1rem, 3vw, 2rem) 3rem;
}

.masthead { display: flex; flex-wrap: wrap; align-items: center; gap: 0.25rem }

.wordmark {
  display: flex;
  align-items: center;
  gap: 0.5rem;
  margin-inline-end: auto;
  font: 600 1.3rem var(--font-display);
  text-decoration: none;
  white-space: nowrap;
}

.with-sidebar {
  display: grid;
  grid-template-columns: minmax(0, 1fr) 21rem;
  gap: 2.25rem;
  align-items: start;
}

.step { display: grid; grid-template-columns: minmax(0, 1fr); gap: 1.25rem }

.panel {
  padding: 1.25rem;
  border: 1px solid var(--border);
  border-radius: 1rem;
  background: var(--card);
}

@media (width < 60rem) {
  .with-sidebar { grid-template-columns: minmax(0, 1fr) }
}

.eyebrow {
  color: var(--muted-foreground);
  font-size: 0.75rem;
  font-weight: 600;
  letter-spacing: 0.08em;
  text-transform: uppercase;
}

.pill {
  width: auto;
  padding: 0.4rem 0.9rem 0.4rem 0.7rem;
  border: 1px solid var(--border);
  border-radius: 2rem;
  background: var(--card);
  cursor: pointer;
}

.pill:has(:checked) { border-color: var(--ring); background: var(--selected) }

.series-0 { --series: var(--chart-1) }
.series-1 { --series: var(--chart-2) }
.series-2 { --series: var(--chart-3) }
.series-3 { --series: var(--chart-4) }
.series-4 { --series: var(--chart-5) }
.series-5 { --series: var(--chart-6) }
.series-6 { --series: var(--chart-7) }
.series-7 { --series: var(--chart-8) }

/* On a phone, notices stay clear of the Back and Next that stick to the bottom. */
@media (width < 40rem) {
  .toasts { --toasts-inset: auto 1rem 5rem auto }
}
