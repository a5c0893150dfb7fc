.spiral {
  display: block;
  width: 100%;
  height: auto;
  cursor: crosshair;
}
