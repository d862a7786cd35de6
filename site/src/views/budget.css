.budget { display: grid; gap: 0.75rem }

.control, li { display: grid; grid-template-columns: 12rem minmax(0, 1fr); align-items: center }
.control :global(input) { width: 100%; margin: 0 }
.amount { font: 600 2.2rem var(--font-display); white-space: nowrap }

li { font-size: 0.85rem }
.name { display: flex; justify-content: space-between; white-space: nowrap }

/* The margin is half of the slider's thumb, so that the limit lines up under it. */
.track { position: relative; display: flex; height: 100%; margin-inline: 8px; padding-block: 4px }
.base { background: var(--ring) }
.extra { background: var(--warning-mark) }
.limit { position: absolute; inset-block: 0; border-left: 2px solid var(--foreground) }

.over { color: var(--muted-foreground) }
.over b { font-weight: 400 }
.over :is(.base, .extra) { opacity: 0.25 }

.legend { color: var(--muted-foreground); font-size: 0.85rem; text-align: end }
.legend i { display: inline-block; width: 0.7rem; height: 0.7rem; margin-inline: 1rem 0.35rem }

@media (width < 40rem) {
  .control, li { grid-template-columns: minmax(0, 1fr) }
  .track { height: 1rem }
  .name { padding-inline: 8px }
}

/* A theme has few colors that are sure to differ, so a base price is solid and an upgrade hollow. */
@media (forced-colors: active) {
  .base, .extra { forced-color-adjust: none }
  .base { background: CanvasText }
  .extra { background: Canvas; box-shadow: inset 0 0 0 1px CanvasText }
  .over :is(.base, .extra) { opacity: 0.55 }
}
