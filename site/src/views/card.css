/* A card that has the page to itself spreads its three parts side by side. */
article {
  display: grid;
  grid-template-columns: repeat(auto-fit, minmax(min(19rem, 100%), 1fr));
  gap: 1rem 2.5rem;
  align-content: start;
}

header { display: grid; gap: 0.3rem; align-content: start }

.stage {
  display: grid;
  grid-template-columns: minmax(0, 13rem);
  justify-content: center;
  margin-bottom: 0.5rem;
  padding: 0.25rem 1rem 1rem;
  border-radius: 0.75rem;
  background: var(--secondary);
}

.merits { display: flex; flex-wrap: wrap; gap: 0.3rem }
.title { display: flex; justify-content: space-between; gap: 1rem }
h2, .price { font: 600 1.5rem var(--font-display) }
.price { color: var(--primary-text) }

.specs {
  display: grid;
  grid-template-columns: repeat(3, 1fr);
  gap: 0.6rem 0.25rem;
  align-content: start;
}

dt {
  display: flex;
  align-items: center;
  gap: 0.3rem;
  color: var(--muted-foreground);
  font-size: 0.8rem;
  font-weight: 400;
}

dd { color: var(--foreground); font-weight: 600 }
.conceded { color: var(--warning); font-size: 0.8rem }

.receipt {
  display: grid;
  gap: 0.35rem;
  align-self: start;
  padding: 1rem;
  border-radius: 0.75rem;
  background: var(--paper);
  font-variant-numeric: tabular-nums;
}

.entry { display: flex; justify-content: space-between; gap: 1rem }

.total {
  margin-top: 0.25rem;
  padding-top: 0.5rem;
  border-top: 1px dashed var(--input);
  font-weight: 700;
}

.shares {
  padding-inline-start: 0.6rem;
  border-inline-start: 2px solid var(--warning-mark);
  color: var(--muted-foreground);
  font-size: 0.85rem;
}
