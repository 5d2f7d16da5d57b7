.slate {
  --ink: #17141f;
  --paper: #f4efe4;
  container-type: inline-size;
  background: none;
  color: var(--ink);
}

.sticks { display: grid; gap: 2px; }

.sticks div {
  height: 14px;
  background: repeating-linear-gradient(50deg, var(--paper) 0 26px, #2b2638 26px 52px);
  print-color-adjust: exact;
}

.sticks .clapper {
  border-radius: 8px 8px 0 0;
  background: repeating-linear-gradient(-50deg, var(--paper) 0 26px, #2b2638 26px 52px);
  transform-origin: left bottom;
}

@media (prefers-reduced-motion: no-preference) {
  .sticks .clapper { animation: clap 0.3s cubic-bezier(0.7, 0, 1, 0.6); }
}

@keyframes clap { from { rotate: -1.5deg; } }

header {
  display: flex;
  flex-wrap: wrap;
  align-items: center;
  gap: 0.25rem 0.75rem;
  margin-top: 2px;
  padding: 0.5rem 1.25rem;
  border-bottom: 2px solid var(--ink);
  background: var(--paper);
}

.title { min-width: 0; color: #5a5366; overflow-wrap: anywhere; }

dl {
  display: grid;
  grid-template-columns: repeat(3, minmax(0, 1fr));
  gap: 1px;
  margin: 0;
  background: #c9c3b8;
}

dl > div { padding: 0.7rem 1.25rem 0.8rem; background: var(--paper); }
dt { color: #5a5366; font-size: 0.72rem; font-weight: 700; letter-spacing: 0.09em; text-transform: uppercase; }
dd { margin: 0; }
.figure { font-size: 1.45rem; font-weight: 700; letter-spacing: -0.02em; line-height: 1.25; overflow-wrap: anywhere; }
.detail { color: #5a5366; font-size: 0.85rem; line-height: 1.3; }
dl > div:nth-child(-n + 3) .figure { font-size: clamp(1.6rem, 4.6cqi, 2.5rem); }

/* A long fraction shrinks, since one that's broken over two lines could be misread. */
dl > div:nth-child(-n + 3) .figure.long { font-size: clamp(1.1rem, 3.2cqi, 2rem); }

.shortfall, .blur-note { margin: 0; padding: 0.6rem 1.25rem; border-top: 1px solid #c9c3b8; background: #ffe2b0; font-size: 0.9rem; }
.slate > :last-child { overflow: hidden; border-radius: 0 0 12px 12px; }

/* On a phone, each entry is a line with its figure at the end. */
@container (width < 32rem) {
  dl { grid-template-columns: minmax(0, 1fr); }
  dl > div { display: grid; grid-template-columns: minmax(0, 1fr) auto; column-gap: 1rem; padding: 0.55rem 1rem; }
  .figure { grid-area: 1 / 2 / 3; align-self: center; font-size: 1.2rem; }
  header { padding-inline: 1rem; }
}

header :global(.sharing) { display: flex; margin-inline: auto -0.5rem; }
.conditions { display: none; margin: 0; padding: 0.6rem 1.25rem; border-bottom: 1px solid #c9c3b8; }

@media print {
  .slate { --paper: #fff; border: 2px solid var(--ink); border-radius: 12px; print-color-adjust: exact; }
  .conditions { display: block; }
  header :global(.sharing), header button { display: none; }
}
