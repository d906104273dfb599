.rolls { display: flex; flex: 1 1 22rem; align-items: center; gap: 8px; min-width: 0; min-height: 44px; }
.title { color: var(--brass); font: italic 1rem var(--font-heading); white-space: nowrap; }
.title:not(.invitation) { max-width: 40%; overflow: hidden; text-overflow: ellipsis; }
button { border: 1px solid #8a6430; background: #1d0f0b; color: var(--cream); white-space: nowrap; }
button:hover { background: #4a2a16; }

.paper { flex: 1; width: 0; height: 44px; border-radius: 3px; background: #ecdcb4; }
.holes { stroke: #3a2412; stroke-width: 2; }
.head { stroke: #c22f22; stroke-width: 2; vector-effect: non-scaling-stroke; }

@media (max-width: 1240px) {
  .invitation, button :global(svg) { display: none; }
}

@media (max-width: 640px) {
  .rolls { order: 1; gap: 6px; }
  button:not(.stop) { flex: 1; gap: 3px; padding-inline: 4px; font-size: 0.82rem; }
}
