@import "stet/look";

@palette { color: #ffb454; gray: cool }

:root {
  --radius: 8px;
  --font-size: 14px;
  --digits: ui-monospace, "SF Mono", "Cascadia Mono", Menlo, Consolas, monospace;
  --engraved: 600 0.7rem var(--font-sans);
  --well: #090b0f;
  --panel: #171a21;
  --line: #ffffff17;

  --in-chord: #5fd6a4;
  --tension: #7db8ff;
  --clash: #ff6b7d;
}

.is-rest { --verdict: #4a5060 }
.is-in_chord { --verdict: var(--in-chord) }
.is-tension { --verdict: var(--tension) }
.is-clash { --verdict: var(--clash) }

/* On a wide screen the page fills the window, and the results and the audition scroll by themselves. */
.app {
  display: grid;
  grid-template: auto minmax(0, 1fr) auto / minmax(0, 1fr);
  height: 100dvh;
  font-variant-numeric: tabular-nums;
}

.desk {
  display: grid;
  grid-template-columns: auto minmax(0, 1fr) auto;
  gap: 0.75rem 1.5rem;
  align-items: center;
  padding: 0.8rem 1.25rem;
  background: linear-gradient(#1e222b, var(--panel));
  border-bottom: 1px solid var(--line);
}

h1 { display: flex; gap: 0.6rem; align-items: center; margin: 0; font-size: 1.6rem; line-height: 1.1 }
h1 svg { width: 2.1rem; height: 2.1rem; color: var(--primary-text) }
h1 small { display: block; font-size: 0.85rem; font-weight: 500; letter-spacing: 0; color: var(--muted-foreground) }
h3 { margin: 0; font: var(--engraved); letter-spacing: 0.08em; text-transform: uppercase }

main { display: grid; grid-template: minmax(0, 1fr) / minmax(48rem, 1fr) minmax(0, 1fr); max-width: none; padding: 0 }
.browser { display: grid; grid-template: auto minmax(0, 1fr) / minmax(0, 1fr); align-items: start; gap: 0.75rem; padding: 0.9rem 1.25rem }

.dock {
  position: sticky;
  bottom: 0;
  z-index: 5;
  display: flex;
  flex-wrap: wrap;
  gap: 0.5rem 1.5rem;
  align-items: center;
  padding: 0.6rem 1.25rem;
  background: linear-gradient(#1e222b, var(--panel));
  border-top: 1px solid var(--line);
}

/* What's out of date fades slowly enough that a quick search doesn't make it flicker. */
.behind :is(.results, .audition, .finalist) { opacity: 0.55; transition: opacity 0.2s ease-in }

.toasts { --toasts-inset: auto 1rem 5rem auto }

@media (max-width: 1150px) {
  main { display: block }
  .app { display: block; height: auto }
  .desk { grid-template-columns: minmax(0, 1fr) auto }
  .desk > section { grid-area: 2 / 1 / auto / -1 }
}
