@import "stet/look";
@import "./forms.css";

@palette { color: #f2a93b; gray: cool }

:root {
  --font-heading: "Iowan Old Style", Charter, Georgia, "Liberation Serif", serif;
  --radius: 8px;
  --night: #0e0c16;
  --surface: #181524;
  --line: #322d46;
  --lamp: #ffc46b;
  --steady: #6fe0c6;
  --trouble: #ff8f9c;
}

@media screen {
  body { background: radial-gradient(70rem 30rem at 70% -8rem, #2c1f45, transparent) no-repeat var(--night); }
}

h1, h2 { margin: 0; font-family: var(--font-heading); font-weight: 500; }
h2 { font-size: 1.35rem; }

.page { max-width: 84rem; margin-inline: auto; padding: 1.1rem clamp(0.75rem, 2.5vw, 2rem) 4rem; background: none; }

.desk { outline: none; display: grid; grid-template-columns: minmax(0, 1fr); gap: 1.25rem; align-items: start; }
@media (width >= 60rem) { .desk { grid-template-columns: 23.5rem minmax(0, 1fr); } }
.answers { display: grid; grid-template-columns: minmax(0, 1fr); gap: 1.25rem; }

.panel { padding: 1.1rem 1.25rem; border: 1px solid var(--line); border-radius: 12px; background: var(--surface); }
.panel > h2 + .hint { margin-top: 0.2rem; }

.settings { margin-block: 1rem 0.5rem; --row-background: var(--surface); }
@media (40rem < width < 72rem) { .settings :is(td, th) { padding-inline: 0.3rem; font-size: 0.8rem; } }
.settings .row-link { font-weight: 600; }
.settings tr:has([aria-current]) { color: var(--lamp); }

#answer { scroll-margin-top: 1rem; }

/* In one column, the preview comes before the questions, to show what they're for. */
@media (width < 60rem) {
  .answers { display: contents; }
  .preview { order: -1; }
  .toasts { --toasts-inset: auto 0.75rem 4rem auto; }
}

/* A toast may quote a shot's name, which mustn't push Undo out of sight. */
.toast { overflow-wrap: anywhere; }

.page > .alert { margin-bottom: 1.1rem; }

/* A printout is just the card, or what must change, unless it's of the whole list. */
@media print {
  .page { color: #000; }
  .questions, .answers > :not(.slate, .blocked) { display: none; }
  .desk { display: block; }
  .desk:has(+ .printed-list) { display: none; }
}
