.clashes { display: flex; flex-wrap: wrap; gap: 0.75rem }
.clash { flex: 1 1 auto; padding: 0.9rem; border-radius: 1rem; background: var(--warning-soft) }

.clash h2 {
  display: flex;
  align-items: center;
  gap: 0.4rem;
  margin-bottom: 0.6rem;
  color: var(--warning);
  font-size: 1rem;
  text-wrap: wrap;
}

.clash ul { display: flex; flex-wrap: wrap; gap: 0.5rem }

.clash li {
  flex: 1 1 12.5rem;
  width: 12.5rem;
  padding: 0.7rem;
  border-radius: 0.6rem;
  background: var(--card);
}

.ask { margin-top: 0.5rem; font: 500 1.8rem var(--font-display) }

.offers { display: grid; grid-template-columns: repeat(auto-fill, minmax(16rem, 1fr)); gap: 1rem }
.stuck { grid-column: 1 / -1; padding-block: 4rem; text-align: center }
