aside { display: grid; gap: 0.75rem }

.tally { color: var(--muted-foreground) }
.tally strong { color: var(--foreground); font: 600 1.5rem var(--font-display) }

.shelf {
  display: grid;
  grid-template-columns: repeat(5, 1fr);
  gap: 0.5rem 0.2rem;
  max-width: 28rem;
  margin-bottom: 0.75rem;
}

.needs {
  display: grid;
  grid-template-columns: repeat(auto-fill, minmax(14rem, 1fr));
  gap: 0.7rem 1.5rem;
}

.need { display: grid; grid-template-columns: auto 1fr; column-gap: 0.65rem; line-height: 1.35 }
.need small { grid-column: 2; color: var(--muted-foreground) }
.need .conceded { color: var(--warning) }
.symbol { grid-row: span 2; color: var(--primary-text); font-size: 1.1rem }
