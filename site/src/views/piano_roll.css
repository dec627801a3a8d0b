.roll { --height: clamp(8rem, 100dvh - 38rem, 24rem); --names: 1.7rem; --sources: 0rem; margin: 0 }
.roll.in-pieces { --sources: 1.25rem }
.roll.long { --height: 5.5rem }

.bars { display: grid; grid-template-columns: auto repeat(var(--across), minmax(0, 1fr)); gap: 0.6rem 3px }
.bar { container-type: inline-size; background: var(--well); border-radius: 6px; overflow: hidden }

.labels { display: grid; grid-auto-rows: minmax(0, 1fr); align-items: center; height: var(--height); margin: calc(var(--names) + var(--sources)) 0.2rem 0 0 }
.labels span { font-size: 0.65rem; line-height: 0; color: var(--muted-foreground) }

.names { display: flex; height: var(--names); background: #ffffff12 }
.names b { padding-left: 0.3rem; font-size: 0.85rem; line-height: var(--names); overflow: hidden; text-overflow: ellipsis; white-space: nowrap }
.names b:not(:only-child) { font-size: clamp(0.6rem, 10cqw, 0.85rem) }
.names b + b { border-left: 1px solid var(--line) }

.sources { display: flex; gap: 2px; height: var(--sources) }
.sources span { flex: 1; min-width: 0; padding-left: min(0.3rem, 4cqw); font-size: 0.7rem; line-height: var(--sources); white-space: nowrap; color: var(--primary-text); background: #ffb4541f }

svg { display: block; width: 100%; height: var(--height) }
.lane { fill: #5fd6a416 }
.beat { fill: #ffffff0c }
.beat.strong { fill: #ffffff2b }
.note { fill: var(--verdict); stroke: var(--well); stroke-width: 0.75 }
.note.is-rest { fill: #8a93a8 }
.drums .note { fill: #c9a2ff }
.note.sounding { stroke: white; stroke-width: 1.5; filter: brightness(1.3) }
.playhead { fill: var(--primary) }
.playing .names { color: var(--primary-text); background: #ffb45424 }

.verdicts { display: grid; grid-template-columns: repeat(2, minmax(0, 1fr)) }
.verdicts span {
  padding: 0.25rem 0 0.25rem 0.3rem;
  font-size: 0.72rem;
  font-weight: 600;
  color: var(--verdict);
  background: color-mix(in srgb, var(--verdict) 14%, transparent);
}

figcaption { display: flex; flex-wrap: wrap; gap: 0.1rem 0.9rem; margin-top: 0.45rem; font-size: 0.75rem; color: var(--muted-foreground) }
figcaption b { color: var(--verdict) }

@media (max-width: 1150px) {
  .roll { --height: 9rem }
}
