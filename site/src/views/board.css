.board {
  position: relative;
  aspect-ratio: 1;
  border-radius: 4px;
  box-shadow: 0 1.2rem 3rem rgb(0 0 0 / 0.55), 0 2px 6px rgb(0 0 0 / 0.5);
}

canvas {
  position: absolute;
  inset: 0;
  width: 100%;
  height: 100%;
  border-radius: inherit;
}

#marks {
  cursor: pointer;
  touch-action: manipulation;
  -webkit-tap-highlight-color: transparent;
}
