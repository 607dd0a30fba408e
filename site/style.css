@import "stet/look";

@palette { color: #ff9f1c; gray: cool }

:root {
  --radius: 12px;
  --font-sans: ui-rounded, "Nunito", "Segoe UI", system-ui, sans-serif;
  --font-heading: var(--font-sans);
  --space: #080d1d;
  --panel: #131d38;
  --juice: #ffab1f;
  --thread: #8ff5e0;
}

body { background: radial-gradient(120% 90% at 30% 0%, #16224a, var(--space) 70%) fixed var(--space) }

/* The stage is as large as the window's height allows, with the panel beside it. */
.game {
  --stage-width: max(30rem, (100dvh - 9.75rem) * 1060 / 790);
  display: grid;
  grid-template-columns: minmax(0, var(--stage-width)) 20rem;
  gap: 0.75rem 1.25rem;
  place-content: center;
  min-height: 100dvh;
  padding: 0.75rem 1.25rem;
  background: none;
}

.game > header { grid-column: 1 / -1 }

.game > aside { display: grid; grid-template-rows: 1fr auto; gap: 0.75rem; min-width: 0 }
