header { display: flex; align-items: start; justify-content: space-between; gap: 12px; }
hgroup p { margin: 0; color: #bfa67c; font: italic 0.95rem var(--font-heading); }
h2 { margin: 0; color: var(--cream); font-size: 1.6rem; }
