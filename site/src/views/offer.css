.offer { display: flex; flex-direction: column; gap: 0.5rem }
.offer .eyebrow { margin-top: auto; padding-top: 0.75rem }
.offer button { min-height: 2.6rem; margin-top: 0.5rem }

.terms { display: flex; flex-wrap: wrap; gap: 0.75rem 2rem }
.terms h3 { font: 600 1.2rem / 1.25 var(--font-display); text-wrap: wrap }
.terms p { font-size: 0.9rem }

.returning { display: grid; grid-template-columns: 5rem 1fr; gap: 0.6rem; align-items: end }
.returning b { display: block }

/* A bargain is only an outline, with no picture, so that it isn't taken for a recommendation. */
.bargain {
  display: flex;
  flex-direction: column;
  gap: 0.5rem;
  padding: 1rem 1.25rem;
  border: 1px dashed var(--warning-mark);
  border-radius: 1rem;
}

.bargain button { min-height: 2.6rem }
.saving { color: var(--warning); font-weight: 700 }
.cheapest { display: flex; justify-content: space-between; gap: 1rem; margin-top: auto }

.agreement {
  display: flex;
  flex-wrap: wrap;
  align-items: center;
  gap: 0.75rem 1.5rem;
  padding: 0.9rem 1.25rem;
  border-radius: 1rem;
  background: var(--warning-soft);
}

.agreed { flex: 1 1 16rem }
.saved { margin-top: 0.25rem; font-weight: 600 }
