.tray { display: flex; flex: 1 1 16rem; gap: 0.5rem; min-width: 0; margin: 0; padding: 0; list-style: none; overflow-x: auto; scrollbar-width: thin }
li { display: flex; align-items: center; margin: 0 }
.hint { gap: 0.5rem; font-size: 0.85rem; color: var(--muted-foreground) }

.finalist { flex: none; padding-right: 0.2rem; background: #ffffff0a; border: 1px solid var(--line); border-radius: var(--radius) }
.finalist.open { border-color: var(--primary) }

.hear { display: grid; grid-template-columns: auto auto; gap: 0 0.5rem; align-items: center; padding: 0.3rem 0.5rem; line-height: 1.25; text-align: start; outline-offset: -2px }
.hear b { font-size: 0.85rem; font-weight: 600 }
.hear small { font-size: 0.7rem; color: var(--muted-foreground) }
.not-picked { color: var(--primary-text) }
.place { grid-row: span 2; width: 1.6rem; font: 600 0.85rem/1.6rem var(--digits); text-align: center; background: var(--well); border-radius: 5px }
.hear[aria-pressed="true"] .place { color: var(--primary-foreground); background: var(--primary) }

.icon { color: var(--muted-foreground) }
.icon[aria-pressed="true"] { color: var(--primary-text) }

/* It has to lie over the link that covers its row. */
.star { position: relative; z-index: 1 }
.star[aria-pressed="true"] { background: none }
.star[aria-pressed="true"] :global(svg) { fill: currentColor }
