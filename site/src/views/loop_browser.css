.stack { --gap: 0.75rem }

.offer { display: flex; flex-wrap: wrap; gap: 0.4rem 1rem; align-items: center; padding: 0.5rem 0.75rem; background: #ffb4541f; border-radius: var(--radius) }
.offer p { flex: 1 1 14rem; margin: 0; font-size: 0.85rem }

/* It lies over the list, so that nothing moves under the pointer as it comes and goes. */
.browser { position: relative }
.out-of-date { position: absolute; inset: 9rem 0 auto; z-index: 4; display: flex; gap: 0.5rem; align-items: center; width: fit-content; margin: 0 auto; padding: 0.4rem 0.9rem; font-size: 0.85rem; background: var(--panel); border: 1px solid var(--primary); border-radius: var(--radius); pointer-events: none; animation: appear 0.2s ease-in }

@keyframes appear { from { opacity: 0 } }
