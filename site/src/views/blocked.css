.blocked { border-color: #ff8f9c80; background: #26141f; }
h2 { display: flex; align-items: center; gap: 0.6rem; color: var(--trouble); font-size: 1.7rem; }
p { max-width: 46rem; margin: 0.5rem 0 0; font-size: 1rem; }
h3 { margin: 1.1rem 0 0.5rem; color: var(--muted-foreground); font-family: var(--font-sans); font-size: 0.72rem; letter-spacing: 0.09em; text-transform: uppercase; }
ul { display: grid; grid-template-columns: repeat(auto-fill, minmax(min(19rem, 100%), 1fr)); gap: 0.5rem; margin: 0; padding: 0; list-style: none; }
li { display: grid; margin: 0; }
.fix { display: grid; align-content: start; justify-content: start; padding: 0.6rem 0.85rem; border: 1px solid #ffffff30; border-radius: var(--radius); text-align: start; }
.fix:hover { border-color: var(--steady); background: #ffffff0c; }
.fix b { font-weight: 600; }
.fix small { color: var(--muted-foreground); font-size: 0.85rem; }
.others { color: var(--lamp); font-size: 0.85rem; overflow-wrap: anywhere; }
.ask { display: flex; flex-wrap: wrap; align-items: center; gap: 0.5rem 0.85rem; margin-top: 1rem; }
