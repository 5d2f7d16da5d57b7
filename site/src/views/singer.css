svg { display: block; width: 100%; }
.sun { fill: var(--sun); }
.halo { fill: var(--sun); fill-opacity: 0.13; }
.skin { fill: #150f22; }
.hair { fill: var(--hair); }
.hair.lit { fill: var(--lit-hair); }
.scarf { fill: #f0566f; }
.lips, .lash, .earring, .stand, .microphone { fill: none; stroke-linecap: round; stroke-linejoin: round; }
.lips { stroke: #f0566f; stroke-width: 3; }
.lash, .earring { stroke: var(--sun); stroke-width: 1.3; }
.stand { stroke: #150f22; stroke-width: 4; }
.microphone { stroke: #150f22; stroke-width: 13; }
.shade-0 { fill: #fff4dc; }
.shade-1 { fill: #ff9db0; }
.shade-2 { fill: #8ff0da; }
