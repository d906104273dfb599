.controls { display: flex; flex-wrap: wrap; align-items: center; gap: 8px 20px; }
.controls .row { flex-wrap: nowrap; gap: 8px; }

.chores button { min-height: 44px; padding-inline: 16px; color: #fff7e6; font-size: 1rem; font-weight: 700; }
.chores .stoke { border-color: #e2764a; background: linear-gradient(#bb401f, #862411); }
.chores .drain { border-color: #4fae9c; background: linear-gradient(#1f7a6e, #135049); }
button :global(kbd) { border-color: #fff4; background: none; color: inherit; }
.chores [aria-disabled="true"] { opacity: 0.55; }

.ledger { margin: 0; color: #bfa67c; font-size: 0.82rem; text-align: center; }
.ledger span { white-space: nowrap; }
.ledger b { color: var(--cream); font-weight: 600; font-variant-numeric: tabular-nums; }

@media (pointer: coarse) {
  button :global(kbd) { display: none; }
}

@media (max-width: 640px) {
  .controls { column-gap: 8px; }
  .chores button { padding-inline: 12px; }
  button :global(kbd) { display: none; }
}
