.timeline {
  position: sticky;
  top: 0;
  z-index: 5;
  display: flex;
  align-items: center;
  gap: 0.5rem 1rem;
  padding: 0.6rem 0;
  background: var(--background);
}
.play { width: 6.5rem; }

.clock { display: grid; width: 7.5rem; margin: 0; line-height: 1.15; }
.clock b { font-size: 1.45rem; font-variant-numeric: tabular-nums; }
.clock small { color: var(--rain); }

.strip {
  position: relative;
  flex: 1;
  height: 2.6rem;
  border-radius: 6px;
  background: var(--panel);
}
.strip > * { position: absolute; inset: 0; width: 100%; height: 100%; margin: 0; }
.rainfall { fill: var(--rain); opacity: 0.3; }
.elapsed { fill: white; opacity: 0.07; }
.ticks { display: flex; align-items: end; color: var(--muted-foreground); font-size: 0.72rem; }
.ticks span { flex: 1; padding: 0 0.4rem 0.15rem; }
.ticks span + span { border-left: 1px solid #ffffff22; }

.time { appearance: none; padding: 0; border: 0; background: none; cursor: ew-resize; }
.time::-webkit-slider-runnable-track { height: 100%; background: none; }
.time::-moz-range-track { background: none; }
.time::-webkit-slider-thumb {
  appearance: none;
  width: 5px;
  height: 100%;
  margin: 0;
  border: 0;
  border-radius: 3px;
  background: white;
}
.time::-moz-range-thumb {
  width: 5px;
  height: 100%;
  border: 0;
  border-radius: 3px;
  background: white;
}

@media (max-width: 700px) {
  .timeline { flex-wrap: wrap; justify-content: space-between; column-gap: 0.5rem; }
  .play { width: 5.5rem; padding-inline: 0; }
  .segmented button { padding-inline: 0.4rem; }
  .clock { width: 6.5rem; }
  .clock b { font-size: 1.2rem; }
  .strip { order: 1; flex-basis: 100%; height: 2rem; }
}

@media (forced-colors: active) {
  .time::-webkit-slider-thumb { background: CanvasText; }
  .time::-moz-range-thumb { background: CanvasText; }
}
