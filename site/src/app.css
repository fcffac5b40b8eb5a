.app {
  display: grid;
  grid-template-columns: 13.5rem minmax(0, 1fr) clamp(24rem, 35vw, 32rem);
  height: 100dvh;
}

@media (width < 70rem) {
  .app { grid-template: auto minmax(0, 1fr) / minmax(0, 1fr) 23rem; }
}

@media (width < 48rem) {
  .app { display: block; height: auto; }
}
