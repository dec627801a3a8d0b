.stack { --gap: 0.75rem }

.offer { display: flex; flex-wrap: wrap; gap: 0.4rem 1rem; align-items: center; padding: 0.5rem 0.75rem; background: #ffb4541f; border-radius: var(--radius) }
.offer p { flex: 1 1 14rem; margin: 0; font-size: 0.85rem }
