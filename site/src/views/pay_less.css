.pay-less { margin-block: 0.5rem }
h2 { font: 500 1.8rem var(--font-display) }

.bargains {
  display: grid;
  grid-template-columns: repeat(auto-fill, minmax(min(16rem, 100%), 1fr));
  gap: 1rem;
}
