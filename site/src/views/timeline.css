.timeline { order: 2; padding: 6px 2px 0; container-type: inline-size; }

header { display: flex; align-items: center; gap: 0 12px; min-height: 2rem; }
p { flex: 1; margin: 0; color: var(--muted-foreground); font-size: 0.8125rem; line-height: 1.2; }
strong { color: var(--foreground); }
button { flex: none; font-size: 0.8125rem; }
small { color: var(--muted-foreground); font-size: 0.72rem; }

.chart { position: relative; display: flex; gap: 2px; height: 52px; margin: 4px 0 22px; border-radius: 3px; }
.chart:has(:focus-visible) { outline: 2px solid var(--ring); outline-offset: 3px; }

.slot {
  position: relative;
  display: flex;
  flex: 1;
  align-items: end;
  justify-content: center;
  border-radius: 3px;
  background: light-dark(#dde2f7, #2d3250);
}

.slot.idle { background: var(--secondary); }
.slot.chosen { z-index: 1; outline: 2px solid var(--foreground); }
.slot:first-child { justify-content: start; }
.slot span { position: absolute; top: calc(100% + 4px); color: var(--muted-foreground); font-size: 0.68rem; }
.bar { width: 100%; border-radius: 3px; background: var(--lamp); transition: height 0.25s; }

/* The slider takes the pointer and the keys, and the bars show where it is. */
input {
  position: absolute;
  z-index: 2;
  inset: 0;
  width: 100%;
  height: 100%;
  margin: 0;
  opacity: 0;
  appearance: none;
  cursor: ew-resize;
}

input::-webkit-slider-thumb { appearance: none; width: 10px; height: 52px; }
input::-moz-range-thumb { width: 10px; height: 52px; }

/* The links get a row of their own. Its room is kept, so the bars stay put under a finger. */
@container (width < 32rem) {
  header { flex-wrap: wrap; align-content: end; min-height: 3.5rem; }
  p { flex-basis: 100%; }
  button { min-height: 1.5rem; }
}

@media (prefers-reduced-motion: reduce) { .bar { transition: none; } }
