.chart { position: relative; height: 14rem; margin: 3.8rem 0.9rem 3.4rem 2.4rem; }
svg { width: 100%; height: 100%; overflow: visible; }
text { fill: var(--muted-foreground); font-size: 0.75rem; }
.angle { text-anchor: end; }
.speed { text-anchor: middle; }
.grid { stroke: var(--line); }
.steady-line { stroke: var(--steady); stroke-opacity: 0.4; stroke-width: 1.5; }
.wall { fill: var(--trouble); fill-opacity: 0.08; }
.wall-edge { stroke: var(--trouble); stroke-dasharray: 4 4; }
.wall-label { fill: var(--trouble); text-anchor: end; }
.wanted { fill: none; stroke: #fff; stroke-dasharray: 3 3; stroke-width: 1.5; }

.mark { position: absolute; display: grid; place-items: center; translate: -50% -50%; }
.mark.chosen, .mark:hover { z-index: 1; }
.dot { position: relative; display: block; width: var(--dot, 14px); height: var(--dot, 14px); min-height: 0; padding: 0; border-radius: 50%; }
.crowded { --dot: 8px; }
.works { background: var(--steady); }
.too_fast { border: 1.5px solid var(--trouble); background: var(--surface); }
.uncounted { border: 1.5px solid #9a93b0; background: var(--surface); }
.flickers { border-radius: 0; background: #9a93b0; clip-path: polygon(15% 0, 50% 35%, 85% 0, 100% 15%, 65% 50%, 100% 85%, 85% 100%, 50% 65%, 15% 100%, 0 85%, 35% 50%, 0 15%); scale: 0.8; }
button.dot { cursor: pointer; }
button.dot:hover { background: #fff; }
.chart:not(.crowded) button.dot::after { content: ""; position: absolute; inset: -9px; }
.chosen button.dot { --dot: 16px; background: var(--lamp); box-shadow: 0 0 14px var(--lamp); }

.rate { position: absolute; bottom: calc(100% + 7px); padding: 0 0.3rem; border-radius: 4px; background: #181524d0; font-size: 0.75rem; white-space: nowrap; pointer-events: none; }
.chosen .rate { color: var(--lamp); font-weight: 700; }
.crowded .mark:not(.chosen, :hover) .rate { display: none; }
@media (width < 40rem) { .mark:not(.chosen, :hover) .rate { display: none; } }

.legend { --dot: 11px; display: flex; flex-wrap: wrap; gap: 0.25rem 1.2rem; margin: 0; padding: 0; color: var(--muted-foreground); font-size: 0.8rem; list-style: none; }
.legend li { display: flex; align-items: center; gap: 0.4rem; margin: 0; }
.ring { width: 14px; height: 14px; border: 1.5px dashed #fff; border-radius: 50%; }
.dash { width: 18px; border-top: 2px solid #6fe0c680; }
