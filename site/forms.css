/* The panel of questions, and the controls that its topics share. */

@media (width >= 60rem) {
  .questions { position: sticky; top: 1rem; max-height: calc(100dvh - 2rem); overflow-y: auto; }
}

.questions [role="tablist"] { display: flex; gap: 0; margin: 0.6rem -0.5rem 0; }
.questions [role="tab"] { flex: 1; flex-direction: column; gap: 0.2rem; height: auto; padding: 0.5rem 0; font-size: 0.85rem; }
.questions [role="tab"] svg { width: 1.25rem; height: 1.25rem; }
.questions [role="tab"][aria-selected="true"] { color: var(--lamp); }

.topic { display: grid; grid-template-columns: minmax(0, 1fr); gap: 1rem; padding-top: 1rem; }
.topic fieldset { display: grid; gap: 0.6rem; min-width: 0; margin: 0; padding: 0; border: 0; }
.topic legend { margin-bottom: 0.5rem; padding: 0; }
.topic .shared { gap: 0.85rem; margin-inline: -0.65rem; padding: 0.35rem 0.6rem 0.7rem; border: 1px dashed #6fe0c666; border-radius: var(--radius); }
.topic .shared > legend { display: flex; align-items: center; gap: 0.35rem; margin: 0; padding-inline: 0.35rem; color: var(--steady); font-size: 0.78rem; }
.questions input, .questions select { min-width: 0; background-color: var(--night); }
.questions input:invalid { border-color: var(--trouble); outline-color: var(--trouble); }
.topic .next { justify-self: end; }

.fields { display: grid; grid-template-columns: repeat(2, minmax(0, 1fr)); gap: 0.75rem; align-items: end; }
.fields label small { color: var(--muted-foreground); font-size: 0.72rem; font-weight: 400; white-space: nowrap; }
.fields.naming { grid-template-columns: minmax(0, 1fr) 6.5rem; }
.hint { margin: 0; color: var(--muted-foreground); font-size: 0.85rem; line-height: 1.4; }
.topic > .hint, .shared > .hint { margin-top: -0.55rem; }
.readout { margin: 0; padding: 0.6rem 0.8rem; border-radius: var(--radius); background: #6fe0c614; color: #bdf2e5; font-size: 0.9rem; }

/* A tile is a label whose radio button or checkbox covers it unseen. */
.tiles { display: grid; grid-template-columns: repeat(2, minmax(0, 1fr)); gap: 0.4rem; }
.tiles.three { grid-template-columns: repeat(3, minmax(0, 1fr)); }
.tile { position: relative; display: grid; grid-template-columns: minmax(0, 1fr); align-content: start; gap: 0; padding: 0.5rem 0.65rem; border: 1px solid var(--line); border-radius: var(--radius); transition: background 0.15s; }
.tile input { position: absolute; inset: 0; width: 100%; height: 100%; margin: 0; opacity: 0; cursor: pointer; }
.tile b { display: flex; justify-content: space-between; font-weight: 600; }
.tile b span { color: var(--lamp); font-weight: 400; }
.tile small { grid-column: 1; font-size: 0.78rem; }
.tile:hover { background: #ffffff0c; }
.tile:has(:checked) { border-color: var(--lamp); background: #ffc46b22; }
.tile:has(:focus-visible) { outline: 2px solid var(--ring); outline-offset: 2px; }

.toggles { display: grid; grid-template-columns: repeat(auto-fill, minmax(3.2rem, 1fr)); gap: 0.25rem; margin-top: -0.4rem; }
.toggles .tile { padding: 0.25rem 0; color: var(--muted-foreground); font-size: 0.8rem; font-weight: 400; text-align: center; }
.toggles .tile:has(:checked) { color: var(--foreground); }

.additions { display: grid; grid-template-columns: repeat(2, minmax(0, 1fr)); gap: 0.35rem; }
.additions button { justify-content: start; gap: 0.2rem; height: auto; padding: 0.4rem; font-size: 0.76rem; text-align: start; white-space: normal; }
.lamps { display: grid; gap: 0.4rem; margin: 0; padding: 0; list-style: none; }
.lamps li { display: flex; align-items: center; gap: 0.7rem; margin: 0; padding: 0.45rem 0.35rem 0.45rem 0.7rem; border: 1px solid var(--line); border-radius: var(--radius); }
.lamps li > svg { color: var(--lamp); }
.lamps li > div { display: grid; flex: 1; }
.lamps b { font-weight: 600; }
.lamps input { display: inline-block; width: 5.5rem; }
