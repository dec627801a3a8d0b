.song {
  display: grid;
  grid-template-columns: 9.5rem minmax(0, 1fr) 11.5rem 11.5rem auto;
  gap: 0.75rem 1.5rem;
  align-items: start;
}

.control { display: grid; grid-template: 1.25rem 2.6rem auto / minmax(0, 1fr); gap: 0.25rem; align-items: center }
.recutting { grid-template-rows: 2.6rem auto; margin-top: 1.5rem }
.caption { display: flex; justify-content: space-between; align-items: baseline; gap: 0.5rem }
.examples { display: flex; gap: 0.6rem; align-items: baseline; font-size: 0.78rem; color: var(--muted-foreground) }
.caption button { font-size: 0.78rem; touch-action: manipulation }

label { font: var(--engraved); letter-spacing: 0.08em; text-transform: uppercase; color: var(--muted-foreground) }
output { font: 600 0.95rem var(--digits); color: var(--primary-text); white-space: nowrap }
small { font-size: 0.75rem; line-height: 1.3; align-self: start; margin: 0 }
small:not(.danger) { color: var(--muted-foreground) }
small b { color: var(--foreground); font-weight: 500 }
small span { white-space: nowrap }
input { width: 100% }

.readout {
  height: 2.6rem;
  font: 600 1.2rem var(--digits);
  color: var(--primary-text);
  background: var(--well);
}

.chords { grid-template-columns: minmax(0, 1fr) auto }
.chords > .caption, .chords > small { grid-column: 1 / -1 }
.key-steps { display: grid; grid-template-columns: 1fr 1fr; gap: 0.25rem; align-self: stretch }
.key-steps button { flex-direction: column; gap: 0; height: 2.6rem; padding: 0 0.4rem; font-size: 0.75rem; line-height: 1.2; touch-action: manipulation }

/* Where the chords have little room, they keep all of it, and the key's buttons go under them. */
@media (max-width: 520px), (960px < width <= 1260px) {
  .chords > input { grid-column: 1 / -1 }
  .chords > small { grid-area: 3 / 1 }
  .key-steps { grid-area: 3 / 2 }
  .key-steps button { height: 2.75rem }
}

@media (max-width: 1400px) {
  .song { grid-template-columns: 7.5rem minmax(0, 1fr) 10rem 10rem auto; column-gap: 1rem }
}

@media (max-width: 960px) {
  .song { grid-template-columns: repeat(2, minmax(0, 1fr)) }
  .tempo, .chords { grid-column: 1 / -1 }
  .recutting { display: flex; grid-column: 1 / -1; gap: 0.75rem; margin: 0 }
  .recutting small { align-self: center }
}
