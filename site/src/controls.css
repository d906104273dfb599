.controls { display: flex; flex-wrap: wrap; align-items: center; gap: 8px 20px; }
.controls .row { flex-wrap: nowrap; gap: 8px; }

.chores button { min-height: 44px; padding-inline: 16px; color: #fff7e6; font-size: 1rem; font-weight: 700; }
.chores .stoke { border-color: #e2764a; background: linear-gradient(#bb401f, #862411); }
.chores .drain { border-color: #4fae9c; background: linear-gradient(#1f7a6e, #135049); }
button :global(kbd) { border-color: #fff4; background: none; color: inherit; }
.chores [aria-disabled="true"] { opacity: 0.55; }

.my-rolls { border: 1px solid #8a6430; background: #1d0f0b; color: var(--cream); }
.my-rolls:hover { background: #4a2a16; }

.ledger { margin: 0; color: #bfa67c; font-size: 0.82rem; text-align: center; }
.ledger span { white-space: nowrap; }
.ledger b { color: var(--cream); font-weight: 600; font-variant-numeric: tabular-nums; }

@media (pointer: coarse) {
  button :global(kbd) { display: none; }
}

@media (max-width: 1040px) {
  .controls { column-gap: 8px; }
  .end button:not(.icon) :global(svg) { display: none; }
}

@media (max-width: 640px) {
  /* Each row is filled from edge to edge, whether the chores and the log share one or not. */
  .controls { column-gap: 6px; }
  .controls .row { flex: 1 1 auto; gap: 6px; }
  .controls .row button { flex: 1 1 auto; gap: 4px; min-height: 44px; padding-inline: 6px; font-size: 0.95rem; white-space: nowrap; }
  .controls .row .icon { flex: 0 0 44px; border: 1px solid #8a6430; }
  button :global(kbd) { display: none; }
}
