.stage,
canvas {
  position: absolute;
  inset: 0;
  width: 100%;
  height: 100%;
}

#floor {
  touch-action: none;
  user-select: none;
}

.cursor-grab { cursor: grab }
.cursor-grabbing { cursor: grabbing }
.cursor-pointer { cursor: pointer }
