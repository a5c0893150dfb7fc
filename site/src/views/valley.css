.valley {
  overflow: hidden;
  border-radius: 14px;
  user-select: none;
}

.stretch {
  position: relative;
}

canvas {
  display: block;
  width: 100%;
  height: auto;
}

.wildlife {
  position: absolute;
  inset: 0;
}

.plots {
  position: absolute;
  inset: 0;
  display: grid;
  grid-auto-columns: minmax(0, 1fr);
  grid-auto-flow: column;
}
