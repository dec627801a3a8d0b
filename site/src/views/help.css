.help { width: 38rem; max-width: calc(100vw - 2rem) }
h3 { margin: 1rem 0 0.3rem; color: var(--primary-text) }
p { margin: 0.3rem 0 }
code { white-space: nowrap }
