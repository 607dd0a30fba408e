@import "stet/look";

@palette { color: #ff9f1c; gray: cool }

:root {
  --radius: 12px;
  --font-sans: ui-rounded, "Nunito", "Segoe UI", system-ui, sans-serif;
  --font-heading: var(--font-sans);
  --space: #080d1d;
  --panel: #131d38;
  --juice: #ffab1f;
  --thread: #8ff5e0;
  --dim-text: #b9c2d9;
}

body { background: radial-gradient(120% 90% at 30% 0%, #16224a, var(--space) 70%) fixed var(--space) }

.dark { background: none }

/* The stage is as large as the window's height allows, with the panel beside it. */
.game {
  --stage-width: max(30rem, (100dvh - 9.75rem) * 1060 / 790);
  display: grid;
  grid-template-columns: minmax(0, var(--stage-width)) 20rem;
  gap: 0.75rem 1.25rem;
  place-content: center;
  min-height: 100dvh;
  padding: 0.75rem 1.25rem;
}

.game > header { display: flex; grid-column: 1 / -1; gap: 0.25rem; align-items: center }
.game > header p { margin: 0.3rem auto 0 0.75rem; color: var(--dim-text) }

.game > header button { width: 2.5rem; height: 2.5rem; color: var(--dim-text); font-size: 1.2rem }

h1 { display: flex; gap: 0.4em; align-items: center; margin: 0; white-space: nowrap }

/* The logo is a small drop of juice. */
h1::before {
  content: "";
  width: 1.05em;
  height: 1.05em;
  border-radius: 58% 42% 45% 55% / 45% 56% 44% 55%;
  background: radial-gradient(circle at 32% 30%, #fff4dc 0 8%, #ffd04d 12%, #fb8410 75%);
}

.game > aside { display: grid; grid-template: 1fr auto / minmax(0, 1fr); gap: 0.75rem; min-width: 0 }

/* On a phone the panel goes under the stage, within reach of a thumb. */
@media (max-width: 52rem) and (orientation: portrait) {
  .game { grid-template-columns: minmax(0, 1fr); gap: 0.5rem; align-content: start; padding: 0.5rem }
  .game > aside { gap: 0.5rem }

  /* A long result reaches above the stage. */
  .game > .stage { scroll-margin-top: 4rem }
}

/* On its side, it gives the stage all of its height. */
@media (max-height: 32rem) and (orientation: landscape) {
  .game {
    grid-template-columns: minmax(0, calc((100dvh - 4.5rem) * 1060 / 790)) minmax(15rem, 22rem);
    grid-template-rows: auto 1fr;
    gap: 0.25rem 0.75rem;
    padding: 0.5rem;
  }

  .game > header { grid-column: 2 }
  .game > .stage { position: sticky; top: 0.5rem; grid-area: 1 / 1 / 3; align-self: start }
}

@media (max-width: 52rem), (max-height: 32rem) {
  .game > header p { display: none }
  h1 { margin-inline-end: auto; font-size: 1.25rem }
}
