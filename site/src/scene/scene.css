/* The scene keeps its shape, and stands at the bottom of whatever room the stage has. */
.scene {
  position: absolute;
  inset: auto 0 0;
  width: min(100cqw, 250cqh);
  aspect-ratio: 1200 / 480;
  margin-inline: auto;
  pointer-events: none;
  user-select: none;
}

.scene > :global(svg) { position: absolute; inset: 0; width: 100%; height: 100%; max-width: none; overflow: visible; }

/* The pipes' names are larger on a phone, and need more of the deck. */
@media (max-width: 640px) {
  .scene { bottom: 8px; }
}
