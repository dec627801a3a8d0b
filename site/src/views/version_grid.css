header { display: flex; flex-wrap: wrap; justify-content: space-between; align-items: baseline; gap: 0 1rem; margin-bottom: 0.3rem }
header p, header button { margin: 0; font-size: 0.75rem }
header p, small { color: var(--muted-foreground) }

.cells { display: grid; grid-template-columns: auto repeat(13, minmax(0, 1fr)); gap: 3px; align-items: center }
small { font-size: 0.7rem; text-align: center }
.corner { text-align: start }
.feel { display: flex; justify-content: space-between; align-items: baseline; gap: 0 0.5rem; padding-right: 0.4rem; font-size: 0.8rem }
.recut { padding-left: 0.4rem }

.version, .barred { height: 1.6rem; border-radius: 4px }
.barred { background: repeating-linear-gradient(135deg, #ffffff0d 0 2px, transparent 2px 6px) }
.version { display: block; font: 600 0.8rem var(--digits); text-align: center }
/* The dock can lie over the foot of the window, and mustn't hide a version that takes the focus. */
.version { scroll-margin-bottom: 9rem }
.version:hover { filter: brightness(1.25) }
.version.clean { color: var(--well); background-image: linear-gradient(var(--in-chord), var(--in-chord)) }
.version[aria-pressed="true"] { box-shadow: 0 0 0 2px white }

@media (max-width: 600px) {
  .cells { gap: 2px }
  .feel { flex-direction: column; padding: 0; font-size: 0.7rem; line-height: 1.2 }
  .version, .barred { height: 2.2rem }
}
