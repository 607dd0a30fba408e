.stars { display: inline-flex; gap: 0.1em; color: #3a4a78 }
.stars span { display: flex }
.stars :global(svg) { width: 1em; height: 1em; fill: currentColor }
.lit { color: #ffd04d }

/* With one color for all, a star that isn't earned is hollow. */
@media (forced-colors: active) {
  .stars, .lit { color: inherit }
  .stars span:not(.lit) :global(svg) { fill: none }
}
