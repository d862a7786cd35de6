.progress { display: flex; gap: 0.375rem }

.progress a {
  flex: 1;
  min-height: 1.75rem;
  padding-top: 0.4rem;
  border-top: 4px solid var(--border);
  border-radius: 0;
  color: var(--muted-foreground);
  font-size: 0.85rem;
  text-decoration: none;
  transition: border-color 0.2s;
}

.progress a:hover { color: var(--foreground) }
.progress .answered { border-color: color-mix(in oklab, var(--ring) 45%, var(--border)) }
.progress [aria-current] { border-color: var(--ring); color: var(--foreground); font-weight: 600 }

.onward { display: flex; align-items: center; gap: 0.5rem }
.count { display: none; color: var(--muted-foreground); white-space: nowrap }
.onward .button { min-height: 2.75rem; padding-inline: 1.25rem }
.next { margin-inline-start: auto }

@media (width < 40rem) {
  .progress a { min-width: 0; white-space: nowrap }
  .progress [aria-current] { flex: 3 }
  .progress a:not([aria-current]) span { display: block; overflow: hidden; opacity: 0 }
  .count { display: inline }
  .onward .button { padding-inline: 0.75rem }
  .onward { position: sticky; bottom: 0; padding-block: 0.75rem; background: var(--paper) }
}

/* The look highlights the current step, and doesn't let the theme replace our colors on it. */
@media (forced-colors: active) {
  .progress a[aria-current] {
    min-width: max-content;
    border-color: Highlight;
    color: HighlightText;
    text-align: center;
  }
}
