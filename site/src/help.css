.help { width: 46rem; max-width: calc(100vw - 1.5rem); background: var(--panel) }
.parts { display: grid; grid-template-columns: repeat(auto-fit, minmax(min(17rem, 100%), 1fr)); gap: 0.5rem 2rem; margin-block: 0.75rem 1rem }

h2 { outline: none }
h3 { margin: 0 0 0.3rem; font-size: 1rem }
b, h3 { color: var(--juice) }
ol { display: grid; gap: 0.6rem; align-content: start; margin: 0; padding-inline-start: 1.3rem }
ul { margin: 0 0 0.9rem; padding: 0; list-style: none }
ul li { display: flex; gap: 0.5rem; align-items: center }
.tour { margin-top: 0 }
.tour p { margin: 0 }
