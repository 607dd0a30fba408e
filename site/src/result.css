/* This is centered on the cabin, and is measured against the stage's width. */
.result {
  position: absolute;
  top: 29.2cqw;
  left: 50%;
  translate: -50% -50%;
  display: grid;
  gap: 0.4em;
  justify-items: center;
  width: 24em;
  max-width: 88cqw;
  padding: 1.1em 1.2em;
  border: 1px solid #3a4a78;
  border-radius: 1.1em;
  background: rgb(8 13 29 / 0.86);
  font-size: max(0.8rem, 2.1cqw);
  line-height: 1.35;
  text-align: center;
  animation: arrive 0.4s;
}

.result > :global(.stars) { font-size: max(1.6rem, 6.5cqw) }
h2, p { margin: 0 }
h2 { color: var(--juice); font-size: 1.6em }
.figures { display: flex; flex-wrap: wrap; gap: 0 1.2em; justify-content: center; color: var(--dim-text); font-size: 0.9em }
.figures b { color: white }
.carried { color: var(--thread); font-weight: 700 }

/* A phone's cabin has no room for another line, unless they close up. */
@container (max-width: 30rem) {
  .result.has-seconds { gap: 0.15em; padding-block: 0.5em }
}

@keyframes arrive {
  from { opacity: 0; scale: 0.7 }
  70% { scale: 1.04 }
}

@media (prefers-reduced-motion: reduce) {
  .result { animation: none }
}
