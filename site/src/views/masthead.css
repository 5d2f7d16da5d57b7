.masthead { display: flex; flex-wrap: wrap; align-items: end; gap: 0.75rem 2rem; margin-bottom: 1.1rem; }
h1 { font-size: clamp(1.9rem, 4vw, 2.4rem); line-height: 1.1; }
em { color: var(--lamp); }
p { margin: 0.2rem 0 0; color: var(--muted-foreground); }
hgroup { margin-inline-end: auto; }
.earlier:empty { display: none; }
.examples { display: flex; flex-wrap: wrap; align-items: center; gap: 0.35rem; }
.examples span { margin-inline-end: 0.25rem; color: var(--muted-foreground); font-size: 0.85rem; }

@media (width < 30rem) { .examples span { flex-basis: 100%; } }

@media print {
  em { color: inherit; }
  p, .examples, .earlier { display: none; }
}
