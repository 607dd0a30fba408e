.panel {
  display: flex;
  flex-direction: column;
  gap: 0.6rem;
  padding: 1.1rem 1.2rem 0.8rem;
  border-radius: var(--radius);
  background: var(--panel);
}

h2, p { margin: 0 }
h2 { font-size: 1.35rem }

.briefing { margin-bottom: auto; color: var(--dim-text) }

.snips { display: flex; gap: 0.25rem; align-items: center; color: var(--thread) }
.snips span { display: flex; min-width: 0; font-size: 1.15rem; transition: color 0.3s }

/* Nine pairs of scissors have to shrink to fit. */
.snips :global(svg) { max-width: 100% }
.snips .spent { color: #3a4a78 }
.snips b { margin-inline-start: auto; white-space: nowrap }

/* The hint keeps its height, so the buttons don't move from under a finger. */
.hint { min-height: 3lh; font-weight: 600 }

.buttons { display: grid; grid-template-columns: repeat(2, minmax(0, 1fr)); gap: 0.4rem 0.6rem }
.buttons button { min-height: 3.1rem; padding-inline: 0; font-size: 1.05rem; font-weight: 700; touch-action: manipulation }
.buttons .minor { grid-column: 1 / -1; min-height: 2.3rem; font-size: 0.9rem; font-weight: 500 }
.buttons p.minor { align-content: center; color: var(--dim-text); font-size: 0.85rem; text-align: center }
.buttons button:not(.primary, .ghost) { background: #2b3c6b }
.buttons button:not(.primary, .ghost, :disabled):hover { background: #364a82 }

.keys { color: var(--dim-text); font-size: 0.8rem; text-align: center; white-space: nowrap }
.keys.idle { visibility: hidden }
.keys kbd:not(:first-child) { margin-inline-start: 0.5rem }

@media (hover: none), (max-width: 52rem), (max-height: 44rem) {
  .keys { display: none }
}

@media (forced-colors: active) {
  .snips .spent { opacity: 0.3 }
}
