.rack { width: min(56rem, 100vw - 16px); max-width: none; max-height: calc(100dvh - 16px); padding: 18px 24px; }

.hint { color: #d9c7a3; }
.unreadable { display: flex; flex-wrap: wrap; align-items: center; justify-content: space-between; gap: 0 12px; }
.unreadable p { margin: 0; }
.fact { overflow-wrap: anywhere; }
.buttons { display: flex; justify-content: flex-end; gap: 4px; }

.toolbar { display: flex; flex-wrap: wrap; align-items: center; justify-content: space-between; gap: 8px 20px; margin-bottom: 10px; }
.fitted { margin: 0; color: #d9c7a3; font-size: 0.9rem; }

@media (max-width: 640px) {
  .rack { padding: 14px; }
  .kept :global(td:last-child) { flex-basis: 100%; grid-column: 1 / -1; }
  .buttons { justify-content: space-between; flex-wrap: wrap; gap: 2px; width: 100%; margin-top: 6px; }
  .buttons button { padding-inline: 7px; font-size: 0.9rem; }
}
