.verdict-bar {
  position: fixed;
  inset: auto 0 0;
  z-index: 5;
  display: flex;
  align-items: center;
  justify-content: space-between;
  padding: 0.35rem 0.5rem max(0.35rem, env(safe-area-inset-bottom)) 1rem;
  background: var(--lamp);
  color: var(--night);
}

.is-blocked { background: var(--trouble); }
p { margin: 0; font-weight: 700; }
button { color: inherit; }
button:hover { background: #0e0c1620; }

/* A wide screen has the card beside the questions, so there the bar is only for screen readers. */
@media (width >= 60rem) {
  .verdict-bar { width: 1px; height: 1px; padding: 0; overflow: hidden; clip-path: inset(50%); }
  button { display: none; }
}

@media print { .verdict-bar { display: none; } }
