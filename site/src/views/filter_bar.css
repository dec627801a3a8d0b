.filters { display: flex; flex-wrap: wrap; gap: 0.6rem 1.25rem; align-items: center }
.segmented { display: flex; width: 100%; overflow-x: auto }
.segmented button { flex: 1 0 auto }
.segmented small { font-size: 0.72rem; color: var(--muted-foreground) }
.segmented [aria-pressed="true"] { color: var(--primary-text) }

.busyness { display: grid; grid-template-columns: auto minmax(6rem, 9rem) 7rem; gap: 0.6rem; align-items: center }
.busyness > span { font: var(--engraved); letter-spacing: 0.08em; text-transform: uppercase; color: var(--muted-foreground) }
output, .count { font-size: 0.8rem; white-space: nowrap }
.count { margin: 0 0 0 auto }

@media (max-width: 600px) {
  .segmented button { flex: 1 1 0; flex-direction: column; gap: 0; height: auto; padding: 0.3rem 0; font-size: 0.85rem }
}
