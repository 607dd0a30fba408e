.closing {
  display: flex;
  flex-direction: column;
  gap: 0.6rem;
  padding: 1.1rem 1.2rem;
  border-radius: var(--radius);
  background: var(--panel);
}

h2, p, li { margin: 0 }
h2 { font-size: 1.35rem }
b { color: var(--juice) }
ul { margin: 0 0 auto; padding: 0; color: var(--dim-text); line-height: 1.35; list-style: none }
button { min-height: 3.1rem; font-size: 1.05rem; font-weight: 700; touch-action: manipulation }
