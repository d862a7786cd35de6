.needs {
  display: grid;
  grid-template-columns: repeat(auto-fill, minmax(14rem, 1fr));
  gap: 0.7rem 1.5rem;
}

.need { display: grid; grid-template-columns: auto 1fr; column-gap: 0.65rem; line-height: 1.35 }
.need small { grid-column: 2; color: var(--muted-foreground) }
.need .conceded { color: var(--warning) }
.symbol { grid-row: span 2; color: var(--primary-text); font-size: 1.1rem }
