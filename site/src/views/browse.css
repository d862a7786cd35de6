.laptops { font-size: 0.9rem }
.laptops :global(tr) { --row-background: var(--card) }
.verdict { display: block; min-width: 8rem; color: var(--muted-foreground) }
.fits { color: var(--success); font-weight: 600 }
small { display: block; color: var(--muted-foreground); font-size: 0.75rem }
