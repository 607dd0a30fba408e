.menu {
  display: grid;
  grid-template-columns: repeat(4, 1fr);
  gap: 0.45rem;
  padding: 0.9rem 1.2rem 1.1rem;
  border-radius: var(--radius);
  background: var(--panel);
}

header { display: flex; grid-column: 1 / -1; align-items: baseline; justify-content: space-between }
h2, p { margin: 0; font-size: 0.9rem }
p { color: var(--dim-text) }

button {
  display: flex;
  flex-direction: column;
  gap: 0.15rem;
  align-items: center;
  justify-content: center;
  padding: 0.45rem 0 0.55rem;
  border: 2px solid transparent;
  border-radius: 10px;
  background: #0c142b;
  font-size: 0.8rem;
}

button b { font-size: 1.1rem }
button:hover { background: #1f2f56 }
button[aria-current=true] { border-color: var(--juice) }
.mystery { flex-direction: row; grid-column: 1 / -1; gap: 0.5rem; font-size: 0.9rem }
.tour-row { display: flex; grid-column: 1 / -1; gap: 0.6rem }
.tour { flex: none; flex-direction: row; gap: 0.25rem; padding-inline: 0.9rem; font-size: 0.9rem }
#standing { align-content: center; line-height: 1.25 }
#standing p { font-size: 0.8rem }

@media (max-height: 47rem) {
  .menu { gap: 0.3rem; padding-block: 0.5rem 0.6rem }
  button { gap: 0; padding-block: 0.15rem 0.3rem }
}

/* The look gives the current choice the color for highlighted text, and leaves its background to us. */
@media (forced-colors: active) {
  button[aria-current=true] { border-color: Highlight; background: Highlight }
}
