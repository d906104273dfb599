.volume { display: flex; align-items: center; gap: 8px; }
input { width: 5.5rem; }

/* A phone has buttons of its own for this. */
@media (max-width: 920px) and (pointer: coarse) {
  .volume { display: none; }
}
