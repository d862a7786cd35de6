aside { display: grid; gap: 0.75rem }

.tally { color: var(--muted-foreground) }
.tally strong { color: var(--foreground); font: 600 1.5rem var(--font-display) }

.shelf {
  display: grid;
  grid-template-columns: repeat(5, 1fr);
  gap: 0.5rem 0.2rem;
  max-width: 28rem;
  margin-bottom: 0.75rem;
}
