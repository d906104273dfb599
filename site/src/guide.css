.guide { width: min(38rem, 100vw - 16px); max-width: none; }
h2 { color: var(--brass); font-size: 1.6rem; outline: none; }
p { margin: 0 0 8px; color: var(--cream); }

.verdicts { display: grid; grid-template-columns: auto 1fr; align-items: baseline; gap: 4px 16px; margin: 16px 0; }
.verdicts dt { color: var(--verdict); font-weight: 700; }
.verdicts dd { margin: 0; color: #d9c7a3; }
