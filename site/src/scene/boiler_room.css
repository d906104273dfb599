.brass { fill: url(#brass); stroke: #2b1706; stroke-width: 0.8; }
.iron { fill: url(#iron); }
.shell { fill: url(#enamel); stroke: #1c0706; stroke-width: 1.5; }
.rivets { stroke: #5b3a10; stroke-width: 3; stroke-linecap: round; stroke-dasharray: 0 13.6; }

.arm { stroke: #c99a45; stroke-width: 4; stroke-linecap: round; }
.weight { transition: transform 0.12s; }
.weight.lifted { transform: rotate(-22deg); }

.face { fill: var(--cream); }
.zone { fill: none; stroke-width: 7; }
.low { stroke: #c9412f; }
.weak { stroke: #e7b04a; }
.good { stroke: #4c9a5f; }
.mark { stroke: #3a2412; stroke-width: 1; }
.needle { fill: #1d1210; }
text { fill: #2a160c; text-anchor: middle; }
.figure { font: 700 17px var(--font-heading); }
.unit { font: italic 10px var(--font-heading); }

.glow { fill: url(#firelight); }
.hearth { fill: #2a0a04; stroke: #140a08; stroke-width: 8; }
.flame { fill: #ff6a1e; animation: flicker 0.37s ease-in-out infinite alternate; }
.flame.core { fill: #ffd45e; animation-duration: 0.23s; }
.flames > :nth-child(1) .flame { animation-delay: -0.13s; }
.flames > :nth-child(2) .flame { animation-delay: -0.29s; }

.door { fill: #0002; stroke: #1d1516; stroke-width: 6; transform-origin: -44px 0; transition: transform 0.15s; }
.door.open { transform: scaleX(-0.3); }

@keyframes flicker { to { transform: scaleY(0.82) skewX(5deg); } }

@media (prefers-reduced-motion: reduce) {
  .flame { animation: none; }
}
