.highway {
  position: fixed;
  inset: 0;
  user-select: none;
  touch-action: manipulation;
}
