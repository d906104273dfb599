.stars { stroke: #fff6e0; stroke-width: 1.6; stroke-linecap: round; opacity: 0.6; }
.moon { fill: #fdf0cf; stroke: #fdf0cf14; stroke-width: 26; paint-order: stroke; }

.bank { animation: drift linear infinite; }
.far { fill: #58304f; animation-duration: 240s; }
.near { fill: #2a1c38; animation-duration: 110s; }
.ripples { stroke: #f0a47a44; stroke-width: 1.3; stroke-dasharray: 46 70 14 110 80 80; animation: drift 60s linear infinite; }

.balusters { stroke: #3a2a3c; stroke-width: 110; stroke-dasharray: 4 22; }
.rail { stroke: #4a3444; stroke-width: 6; }
.bulwark { fill: #261722; }
.panels { stroke: #2e1b27; stroke-width: 56; stroke-dasharray: 102 12; }
.planks { fill: #3f2417; }

.wire { fill: none; stroke: #0d0a18; stroke-width: 1.2; }
.lantern { fill: #ffe2a0; stroke: #ffc86430; stroke-width: 9; paint-order: stroke; }

@keyframes drift { from { transform: translateX(-1200px); } }

@media (prefers-reduced-motion: reduce) {
  .bank, .ripples { animation: none; }
}
