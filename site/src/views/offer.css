.offer { display: flex; flex-direction: column; gap: 0.5rem }
.offer .eyebrow { margin-top: auto; padding-top: 0.75rem }
.offer button { min-height: 2.6rem; margin-top: 0.5rem }

.terms { display: flex; flex-wrap: wrap; gap: 0.75rem 2rem }
.terms h3 { font: 600 1.2rem / 1.25 var(--font-display); text-wrap: wrap }
.terms p { font-size: 0.9rem }

.returning { display: grid; grid-template-columns: 5rem 1fr; gap: 0.6rem; align-items: end }
.returning b { display: block }

.agreement {
  display: flex;
  flex-wrap: wrap;
  align-items: center;
  gap: 0.75rem 1.5rem;
  padding: 0.9rem 1.25rem;
  border-radius: 1rem;
  background: var(--warning-soft);
}

.agreement .terms { flex: 1 1 16rem }
