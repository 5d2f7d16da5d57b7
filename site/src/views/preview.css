.preview { position: relative; display: grid; grid-template-columns: repeat(2, minmax(0, 1fr)); gap: 0.75rem; }
figure { display: grid; grid-template-rows: auto 1fr; margin: 0; overflow: hidden; border: 1px solid var(--line); border-radius: 12px; background: var(--surface); }
.on-set { --sun: #cfdcf2; --hair: #1b1d33; --lit-hair: #2b3054; --sky: linear-gradient(#27304d, #4a5678); }
.on-screen { --sun: #ffc46b; --hair: #2a1333; --lit-hair: #4a1d4a; --sky: linear-gradient(#35205c, #a8436b); }
.picture { position: relative; container-type: inline-size; background: var(--sky); }

.subtitle {
  position: absolute;
  inset: auto 0 0;
  max-height: 50%;
  margin: 0;
  padding: 4cqi 3cqi 2cqi;
  overflow: hidden;
  background: linear-gradient(transparent, #0e0c16d8);
  color: #ffffff70;
  font: italic max(0.7rem, 4cqi) / 1.2 var(--font-heading);
  text-align: center;
}

.sung { color: #fff; }

figcaption { display: flex; flex-wrap: wrap; align-content: space-between; align-items: center; gap: 0.25rem; margin: 0; padding: 0.4rem 0.5rem 0.4rem 0.85rem; color: var(--foreground); }
figcaption > div { display: grid; flex: 1 1 9rem; line-height: 1.3; }
small { color: var(--muted-foreground); font-size: 0.8rem; }
[aria-pressed="true"] { background: var(--lamp); color: var(--night); }
.pause { position: absolute; top: 0.4rem; right: 0.4rem; background: #0e0c1680; color: #fff; }
