path { fill: none; }

.brass, .fitting { fill: url(#brass); stroke: #2b1706; stroke-width: 0.8; }
.chill { fill: url(#cold-brass); }
.band { stroke: #2b170666; stroke-width: 1.5; }
.stem { stroke: #a97a2e; stroke-width: 3.5; }

.halo { stroke: var(--verdict, var(--in-tune)); stroke-width: 8; stroke-linejoin: round; opacity: 0; transition: opacity 0.25s; }
[data-verdict] .halo { opacity: 0.6; transition: none; }

.glass { fill: #141a26; stroke: #c99a45; stroke-width: 1.2; }
.water { fill: #4f7f86; }
.water.wet { fill: var(--sputtering); }

.lever, .cock { stroke: #e7bd68; stroke-width: 2.5; stroke-linecap: round; transform-box: fill-box; }
[data-verdict] .lever { transform: rotate(-40deg); }
.cock { stroke: #d8483a; stroke-width: 3.5; transform-origin: center; transition: transform 0.15s; }
.cock.open { transform: rotate(90deg); }

text { text-anchor: middle; paint-order: stroke; stroke-linejoin: round; }
.reading { fill: var(--verdict); stroke: #160f20; stroke-width: 4; font-size: 15px; font-weight: 700; }

.pipe { --bore: 9px; }
.pipe.main { --bore: 15px; }
.pipe.midship { --bore: 12px; }
.pipe.wide { --extra: 7px; }
.pipe path { stroke-width: calc(var(--bore) + var(--extra, 0px)); }
.pipe .outline { stroke: #1c0d07; stroke-width: calc(var(--bore) + var(--extra, 0px) + 3px); }
.copper { stroke: #b06a3c; }
.wide .copper { stroke: #d9a546; }
.strain { stroke: #ff2415; transition: opacity 0.15s; }
.pipe .shine { stroke: #ffd9b066; stroke-width: 2; transform: translate(-1.5px, -2.5px); }
.pipe .steam { stroke: #fff; stroke-width: 3; stroke-linecap: round; stroke-dasharray: 5 13; animation: flow 0.2s linear infinite; }
.pipe text { fill: #e8d3a6; font: italic 14px var(--font-heading); }

.blamed .outline { stroke: var(--sagging); }
.blamed text { fill: var(--sagging); font-weight: 700; }

@keyframes flow { to { stroke-dashoffset: -18; } }

/* A phone shows the scene at about a third of its size, so each name is one large word. */
@media (max-width: 640px) {
  .pipe text { font-size: 42px; stroke: #160f20; stroke-width: 8; transform: translateY(14px); }
  .main text { text-anchor: start; transform: translate(-20px, 18px); }
  .midship text, .aft text { transform: translate(44px, 18px); }
  .kind { display: none; }
}

@media (prefers-reduced-motion: reduce) {
  .pipe .steam { animation: none; }
}
