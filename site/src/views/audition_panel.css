.audition {
  display: grid;
  grid-template-columns: minmax(0, 1fr);
  grid-auto-rows: max-content;
  gap: 1rem;
  padding: 0.9rem 1.25rem;
  background: var(--panel);
  border-left: 1px solid var(--line);
  overflow-y: auto;
}

header { display: flex; gap: 0.7rem; align-items: center }
header > * { flex: none }
header > hgroup { flex: 1; min-width: 0 }
h2 { margin: 0; font-size: 1.35rem; line-height: 1.2 }
hgroup p { margin: 0; font-size: 0.8rem }
hgroup b { display: inline-block; color: var(--primary-text); font-weight: 500 }

.dial { width: 3.25rem; height: 3.25rem; color: var(--foreground) }
.dial.clean { color: var(--in-chord) }
.dial circle { fill: none; stroke: var(--line); stroke-width: 3 }
.dial .arc { stroke: currentColor; rotate: -90deg; transform-origin: center; transition: stroke-dasharray 0.25s }
.dial text { font: 700 14px var(--digits); fill: currentColor; text-anchor: middle }
