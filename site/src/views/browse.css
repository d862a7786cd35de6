.laptops { font-size: 0.9rem }
.laptops :global(tr) { --row-background: var(--card) }
.verdict { display: block; min-width: 8rem; color: var(--muted-foreground) }
.fits { color: var(--success); font-weight: 600 }
small { display: block; color: var(--muted-foreground); font-size: 0.75rem }

/* Between a phone's cards and a desktop, the table is tightened to keep every column in sight. */
@media (48rem < width < 72rem) {
  .panel { padding-inline: 0.75rem }
  .laptops { font-size: 0.85rem }
  .laptops :global(:is(th, td)) { min-width: 0; padding-inline: 0.25rem }
  .verdict { min-width: 4.5rem }
  strong, .extra { white-space: normal }

  /* Each sort arrow goes under its heading. */
  .laptops :global(th button) { flex-direction: column; gap: 0; height: auto; padding-top: 1em }
}
