.app {
  display: grid;
  grid-template-columns: 13.5rem minmax(0, 1fr) clamp(24rem, 35vw, 32rem);
  height: 100dvh;
}
