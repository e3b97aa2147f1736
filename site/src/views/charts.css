svg { display: block; width: 100%; overflow: visible; }
path, polyline { fill: none; vector-effect: non-scaling-stroke; }
.future { fill: var(--panel); opacity: 0.62; }
.now { stroke: white; stroke-width: 1.5; }
.times, .scale {
  display: flex;
  justify-content: space-between;
  color: var(--muted-foreground);
  font-size: 0.72rem;
}

.fleet-chart svg { height: 4rem; margin: 0.3rem 0 0.15rem; }
.free { fill: var(--free); opacity: 0.55; }
.busy { fill: var(--empty); }
.loaded { fill: var(--carrying); }

.trends { display: grid; grid-template-columns: repeat(auto-fit, minmax(16rem, 1fr)); gap: 1rem; }
figure { display: grid; grid-template-columns: auto minmax(0, 1fr); gap: 0.2rem 0.5rem; margin: 0; }
figure svg { height: 6.5rem; }
figure .times { grid-column: 2; }
figcaption { grid-column: 1 / -1; margin: 0 0 0.6rem; color: var(--foreground); }
figcaption p { margin: 0; color: var(--muted-foreground); font-size: 0.85rem; }
figcaption span { color: var(--policy); font-weight: 600; }
.scale { flex-direction: column; margin-block: -0.5em; line-height: 1; text-align: end; }
.wet { fill: var(--rain); opacity: 0.08; }
.grid { stroke: var(--line); }
polyline { stroke: var(--policy); stroke-width: 2.5; stroke-linejoin: round; }
polyline.nearest { stroke-width: 2; stroke-dasharray: 4 3; }

/* A high-contrast theme leaves the lines' colors alone, so they keep the ground that they need. */
@media (forced-colors: active) {
  svg { forced-color-adjust: none; background: var(--panel); }
}
