.report { width: min(64rem, 100vw - 16px); max-width: none; max-height: calc(100dvh - 16px); padding: 18px 24px; }

/* A long title wraps, and the Close button stays beside it. */
.report :global(header) { flex-wrap: nowrap; }

.findings, .tables { display: grid; grid-template-columns: repeat(auto-fit, minmax(min(100%, 24rem), 1fr)); gap: 12px 28px; }
.tables { margin-top: 10px; }
.findings h3 { margin: 0; font-size: 1.35rem; font-weight: 400; }
.findings p { margin: 2px 0 0; color: #d9c7a3; }
.findings .overrun { font-style: italic; }
.findings .new-best { color: var(--cream); font-size: 1.1rem; overflow-wrap: anywhere; }
.blame b { color: var(--sagging); }
.tuning b { color: var(--in-tune); }

footer { display: flex; flex-wrap: wrap; align-items: center; justify-content: flex-end; gap: 8px 12px; }
.spare { flex: 1 1 20rem; margin: 0; color: #d9c7a3; font-size: 0.9rem; }
.keeping { order: 1; flex-basis: 100%; margin: 0; color: var(--brass); text-align: end; overflow-wrap: anywhere; }

@media (max-width: 640px) {
  .report { padding: 14px; }
  footer button { flex: 1 1 auto; }
  .keeping { order: 0; text-align: start; }
}
