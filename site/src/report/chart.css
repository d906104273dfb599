figure { margin: 0; }

.plot { display: grid; grid-template-columns: auto minmax(0, 1fr); gap: 3px 10px; align-items: center; }
.plot span { color: #d9c7a3; font: italic 0.9rem / 1.15 var(--font-heading); }
.plot small { display: block; font-size: 0.72rem; }
svg { width: 100%; border-radius: 4px; background: #15122b; }

.notes { height: 116px; }
.notes path { stroke: var(--verdict); stroke-width: 1; }
.pressure { height: 48px; }
.trace { fill: #b06a3c99; }
.enough { stroke: var(--cream); stroke-width: 1; stroke-dasharray: 4 4; vector-effect: non-scaling-stroke; }

figcaption { display: flex; flex-wrap: wrap; gap: 2px 18px; margin-top: 8px; color: #d9c7a3; font-size: 0.85rem; }
.share::before { content: ""; display: inline-block; width: 14px; height: 7px; margin: 0 6px 1px 0; background: var(--verdict); }
.length { margin-left: auto; }
