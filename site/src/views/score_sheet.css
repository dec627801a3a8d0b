dl { display: grid; grid-template-columns: repeat(6, minmax(0, 1fr)); gap: 3px; margin: 0.4rem 0 0 }
dl:has(> :nth-child(7)) { grid-template-columns: repeat(auto-fit, minmax(5.4rem, 1fr)) }
dl > div { display: block; padding: 0.4rem 0 0.4rem 0.5rem; line-height: 1.35; white-space: nowrap; background: #ffffff08; border-radius: 6px }
dt { font-size: 0.7rem; font-weight: 400; color: var(--muted-foreground) }
dd { margin: 0; font-weight: 600 }
.cost { font-size: 0.7rem; font-weight: 400; color: var(--primary-text) }
.free { color: var(--muted-foreground) }

@media (max-width: 600px) {
  dl { grid-template-columns: repeat(3, minmax(0, 1fr)) }
}
