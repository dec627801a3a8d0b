.transport { display: flex; gap: 0.8rem; align-items: center }
.play { width: 6.5rem; height: 2.75rem; font-size: 1rem; font-weight: 700 }
.solid { fill: currentColor }

.counter {
  position: relative;
  display: flex;
  gap: 0.6rem;
  align-items: center;
  width: min(9.5rem, 28vw);
  height: 2.75rem;
  padding-inline: 0.7rem;
  font: 600 1rem var(--digits);
  color: var(--muted-foreground);
  background: var(--well);
  border-radius: var(--radius);
}

.counter b { overflow: hidden; text-overflow: ellipsis }
.counter.running { color: var(--primary-text) }

.meter { position: absolute; inset: auto 0.5rem 0.25rem; height: 4px; background: var(--line) }
.meter i { position: absolute; width: 3px; height: 100%; overflow: hidden; color: var(--in-chord); background: currentColor }

/* It has to lie over the link that covers its row. */
.round { position: relative; z-index: 1; flex: none; border-radius: 50% }
.round .solid { width: 0.75rem; height: 0.75rem }
.round[aria-pressed="true"] { color: var(--primary-foreground); background: var(--primary) }
