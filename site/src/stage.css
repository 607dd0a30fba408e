.stage { position: relative; container-type: inline-size; user-select: none }

canvas { display: block; width: 100%; aspect-ratio: 1060 / 790; border-radius: 1.1cqw 1.1cqw 0 0 }

#cabin { position: absolute; top: 0; cursor: pointer; touch-action: none; scroll-margin-top: 4rem }
.abandoned canvas { filter: brightness(0.55) }
#cabin:focus-visible { outline: 2px solid #56668f; outline-offset: 2px }

/* The meter hangs on either side of the clipped loop's upper thread. */
.meter {
  position: absolute;
  inset: 7cqw 0 auto;
  display: flex;
  justify-content: center;
  gap: 2cqw;
  margin: 0;
  pointer-events: none;
}

.meter span {
  min-width: 2.6em;
  border-radius: 0.5em;
  background: rgb(8 13 29 / 0.8);
  color: var(--thread);
  font-size: max(1rem, 3cqw);
  font-weight: 800;
  font-variant-numeric: tabular-nums;
  text-align: center;
}

/* Each plate has an equal part of the width, so it's under its astronaut. */
.plates {
  display: grid;
  grid-auto-columns: minmax(0, 1fr);
  grid-auto-flow: column;
  height: 4.5rem;
  margin: 0;
  padding: 0;
  border-top: 3px solid #56668f;
  border-radius: 0 0 1.1cqw 1.1cqw;
  background: var(--panel);
  font-size: clamp(0.68rem, 2.2cqw, 1rem);
  line-height: 1.25;
  list-style: none;
}

.plates li { display: grid; place-content: center; margin: 0; text-align: center }
.plates span { color: var(--dim-text) }
.plates b { color: var(--juice); font-size: 1.4em }
.plates small { color: var(--thread); font-size: 1em; white-space: nowrap }
.plates em { color: var(--thread); font-style: normal; font-weight: 700 }
.plates em:is([data-verdict=swamped], [data-verdict=a_little_short]) { color: #ffd84d }
.plates em:is([data-verdict=short], [data-verdict=empty]) { color: #ff8a9e }

/* Every plate on a tour keeps a line for what's owed, so that they're level and clear of the rail. */
.plates.on-tour li { grid-template-rows: auto auto 1lh; line-height: 1.1 }
.plates.on-tour b { line-height: 1 }

@media (max-width: 52rem), (max-height: 32rem) {
  .plates { height: 3.5rem; font-size: clamp(0.68rem, 2.2cqw, 0.85rem); line-height: 1.15 }
  .plates b { display: block }
  .plates.on-tour { height: 4rem }

  /* The letters grow with the stage, until there's no room for a fourth line. */
  @container (min-width: 32rem) {
    .plates.on-tour b { display: inline }
  }
}
