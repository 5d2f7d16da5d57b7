.shot-list { grid-column: 1 / -1; order: -2; padding-block: 0.7rem; outline: none; }
header { display: flex; flex-wrap: wrap; align-items: center; gap: 0.25rem 0.85rem; }
header :global(.sharing) { display: flex; margin-inline: auto -0.5rem; }

/* A long list scrolls, so that the open shot's card stays near. */
.shots { position: relative; gap: 0.2rem; max-height: min(17rem, 45dvh); margin-block: 0.5rem; overflow-y: auto; }
.shots > :global(li) { padding: 0 0.25rem; border: 1px solid transparent; background: none; }
.shots > :global(li:has([aria-current])) { border-color: var(--lamp); background: #ffc46b18; }

.shot { display: flex; flex: 1; align-items: center; min-width: 0; }
.opener { display: grid; flex: 1; grid-template-columns: minmax(0, 1fr) 8.5rem minmax(0, 2fr); align-items: baseline; gap: 0 1rem; min-width: 0; padding: 0.45rem 0.25rem; text-align: start; white-space: normal; }
.opener b { font-weight: 600; overflow-wrap: anywhere; }
.opener:hover b { text-decoration: underline; }
[aria-current] b { color: var(--lamp); }
small { color: var(--muted-foreground); font-size: 0.85rem; }
.stopped { color: var(--trouble); }
.summary:not(.stopped) > span { white-space: nowrap; }

@media (width < 48rem) {
  .shot-list { padding-inline: 0.75rem; }
  .opener { grid-template-columns: minmax(0, 1fr) auto; }
  .summary { grid-column: 1 / -1; font-size: 0.85rem; }
}

@media print { .shot-list { display: none; } }
