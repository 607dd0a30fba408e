.stage { position: relative; container-type: inline-size; user-select: none }

canvas { display: block; width: 100%; aspect-ratio: 1060 / 790; border-radius: 1.1cqw 1.1cqw 0 0 }

#cabin { position: absolute; inset: 0; cursor: pointer; touch-action: none }

/* The meter hangs on either side of the clipped loop's upper thread. */
.meter {
  position: absolute;
  inset: 7cqw 0 auto;
  display: flex;
  justify-content: center;
  gap: 2cqw;
  margin: 0;
  pointer-events: none;
}

.meter span {
  min-width: 2.6em;
  border-radius: 0.5em;
  background: rgb(8 13 29 / 0.8);
  color: var(--thread);
  font-size: max(1rem, 3cqw);
  font-weight: 800;
  font-variant-numeric: tabular-nums;
  text-align: center;
}
