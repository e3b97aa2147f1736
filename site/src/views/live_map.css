.map { position: relative; overflow: hidden; container-type: inline-size; }
.layers { position: relative; width: 100cqw; cursor: crosshair; }
.traffic { position: absolute; inset: 0; width: 100%; height: 100%; will-change: contents; }

path { fill: none; stroke-linecap: round; stroke-linejoin: round; }
.tethers { stroke: var(--empty); stroke-width: 9; opacity: 0.5; }
.fetched { stroke: var(--empty); stroke-width: 36; }
.free { stroke: var(--free); stroke-width: 56; }
.waiting { stroke: var(--waiting); stroke-width: 52; }
.canceled { stroke: var(--lost); stroke-width: 22; }
.carrying, .driving-empty { stroke: var(--ground); stroke-width: 16; paint-order: stroke; }
.carrying { fill: var(--carrying); }
.driving-empty { fill: var(--empty); }

/* The sheet of rain is one tile taller than the map, and slides down by a tile over and over. */
.rain {
  position: absolute;
  inset: -180px -60px 0;
  background: url(/rain.svg) 0 0 / 180px 180px;
  pointer-events: none;
  animation: fall 0.55s linear infinite;
  transform: skewX(-9deg);
}
.rain.still { animation-play-state: paused; }
@keyframes fall { to { transform: skewX(-9deg) translateY(180px); } }
@media (prefers-reduced-motion: reduce) { .rain { animation: none; } }

.legend {
  display: flex;
  flex-wrap: wrap;
  justify-content: end;
  gap: 0.2rem 1.25rem;
  margin: 0 0 0.6rem;
  padding: 0;
  color: var(--muted-foreground);
  font-size: 0.85rem;
}
.legend li { display: flex; align-items: center; gap: 0.25rem; margin: 0; }
.legend svg { width: 1.3rem; }

@media (max-width: 1100px) {
  .legend { justify-content: start; column-gap: 0.8rem; }
}

/* The key's marks keep the dark ground that they have on the maps. */
@media (forced-colors: active) {
  .legend svg { forced-color-adjust: none; border-radius: 3px; background: var(--panel); }
}
