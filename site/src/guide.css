.guide { width: min(38rem, 100vw - 16px); max-width: none; }
h2 { outline: none; }
p { margin: 0; }

.verdicts { display: grid; grid-template-columns: auto 1fr; gap: 4px 16px; margin: 0; }
.verdicts dt { color: var(--verdict); font-weight: 700; }
.verdicts dd { margin: 0; color: #d9c7a3; }
