.pipes, .chords { align-self: start; }
.pipes :global(td), .chords :global(td) { height: 36px; padding-block: 2px; }

.amount { display: flex; align-items: center; gap: 8px; }
.track { flex: 1; min-width: 2rem; }
.track i { display: block; height: 10px; border-radius: 2px; background: #8d6a3e; }
.units { min-width: 3.2em; font-variant-numeric: tabular-nums; }
.worst { color: var(--sagging); font-weight: 700; }
.worst i { background: var(--sagging); }

@media (max-width: 640px) {
  .pipes :global(:is(th, td)), .chords :global(:is(th, td)) { padding-inline: 5px; font-size: 0.9rem; }
}
