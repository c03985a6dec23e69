.stage {
  position: relative;
  aspect-ratio: 7 / 5;
  border-radius: 14px;
  box-shadow: 0 0 0 1px var(--border);
  user-select: none;
}

canvas {
  position: absolute;
  inset: 0;
  width: 100%;
  height: 100%;
  border-radius: inherit;
}

.placing { cursor: ns-resize; }
.drawing { cursor: crosshair; }

/* At other times, a finger on the stage scrolls the page. */
.placing, .drawing { touch-action: none; }

@media (max-width: 639px) {
  .stage { aspect-ratio: 5 / 4; }
}
