header { display: flex; flex-wrap: wrap; align-items: center; justify-content: space-between; gap: 0.5rem; margin-bottom: 0.2rem; }

.lane { --edge: var(--trouble); margin-top: 0.9rem; }
.lane.whole { --edge: var(--steady); }
.lane p { display: flex; justify-content: space-between; gap: 1rem; margin: 0 0 0.3rem; font-size: 0.85rem; }
.lane b { color: var(--edge); font-weight: 600; white-space: nowrap; }
svg { display: block; width: 100%; height: 3.2rem; }
.wave { fill: var(--lamp); }
.open { fill: none; stroke: var(--edge); stroke-width: 1.5; vector-effect: non-scaling-stroke; }
.shut { fill: var(--surface); fill-opacity: 0.82; }

/* The frames are a strip of film, with a row of sprocket holes above and below. */
.frames {
  --holes: repeating-linear-gradient(90deg, transparent 0 5px, #ffffff38 5px 13px, transparent 13px 18px);
  display: grid;
  grid-auto-columns: minmax(0, 1fr);
  grid-auto-flow: column;
  margin: 0.7rem 0 0.5rem;
  padding: 13px 0;
  background: var(--holes) 0 4px / 100% 5px no-repeat, var(--holes) 0 calc(100% - 4px) / 100% 5px no-repeat, #000;
  list-style: none;
}

.frames li { margin: 0 2px; padding: 0.7rem 0; border-radius: 3px; color: #000; font-weight: 700; text-align: center; }
