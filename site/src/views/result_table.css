.results { min-height: 0; max-height: 100% }

.cell { display: grid; gap: 0.1rem; line-height: 1.2; white-space: nowrap }
.name { display: flex; gap: 0.6rem; align-items: center }
.title { display: flex; gap: 0.4rem; align-items: baseline }
.row-link { font-weight: 600; text-align: start }
.row-link[aria-current="true"] { color: var(--primary-text) }
small { font-size: 0.72rem; font-weight: 400; color: var(--muted-foreground) }
.feel, .picked, .recut { color: var(--primary-text) }
.points { font: 700 1.15rem var(--digits) }
.points.clean { color: var(--in-chord) }

/* Each bar has a pair of lamps, for its two strong beats. There are thousands, so those out of view are skipped. */
.lamps { display: flex; width: 100%; height: 0.65rem; margin-block: 0.2rem; content-visibility: auto }
.lamps i { flex: 1; background: var(--verdict); scale: 0.85 1 }
.lamps i:nth-of-type(odd) { border-radius: 3px 0 0 3px; transform-origin: 80% }
.lamps i:nth-of-type(even) { border-radius: 0 3px 3px 0; transform-origin: 20% }

/* Past eight bars there's no room for gaps, so the lamps run together. */
.lamps:has(:nth-of-type(17)) i { border-radius: 0; scale: none }

@media (max-width: 1150px) {
  .results { max-height: 70dvh }
}
