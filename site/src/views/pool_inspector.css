.inspector {
  display: grid;
  grid-template-columns: minmax(0, 4fr) minmax(0, 5fr);
  align-items: start;
  gap: 1rem 1.5rem;
}
.steps { display: flex; flex-wrap: wrap; grid-column: 1 / -1; gap: 0.5rem; }

.pool-map { position: relative; overflow: hidden; border-radius: 6px; }
.pool-map > svg { position: absolute; top: 0; width: 100%; }
.pool-map p {
  margin: 0;
  padding-top: 0.3rem;
  color: var(--muted-foreground);
  font-size: 0.85rem;
  text-align: center;
}
.rider-key { color: var(--free); }
.passenger-key { margin-left: 1rem; color: var(--waiting); }
path { fill: none; stroke-linecap: round; }
path.solved { stroke: var(--pooled); stroke-width: 48; }
path.in-order { stroke: white; stroke-width: 16; stroke-dasharray: 40 50; }
.riders { stroke: var(--free); stroke-width: 105; }
.passengers { stroke: var(--waiting); stroke-width: 70; }

.working { display: grid; grid-template-columns: minmax(0, 1fr); gap: 0.7rem; }
h3 { margin: 0; font-size: 1.1rem; }
.nothing, small { margin: 0; color: var(--muted-foreground); }

.plans { margin: 0; padding: 0; list-style: none; }
.plans li::before {
  content: "";
  display: inline-block;
  width: 1.5rem;
  height: 0.85rem;
  margin-right: 0.5rem;
  border-radius: 3px;
  vertical-align: -0.1rem;
}
li.solved::before, td.solved { background: var(--pooled); color: #120b2e; font-weight: 650; }
li.in-order::before, td.in-order { outline: 1.5px dashed white; outline-offset: -1.5px; }

.more {
  display: flex;
  flex-wrap: wrap;
  justify-content: end;
  gap: 0 1rem;
  margin: 0 0 -0.5rem;
  font-weight: 600;
}
.more span { display: flex; align-items: center; gap: 0.3rem; }
.matrix { position: relative; max-height: 16rem; overflow: auto; }
table {
  width: auto;
  border-collapse: separate;
  border-spacing: 3px;
  font-size: 0.85rem;
  font-variant-numeric: tabular-nums;
}
th, td {
  height: auto;
  padding: 0.25rem 0.45rem;
  border: 0;
  text-align: center;
  white-space: nowrap;
}
th { color: var(--muted-foreground); font-weight: 400; }
th[scope="row"] {
  position: sticky;
  left: 0;
  z-index: 1;
  padding-left: 0;
  background: var(--panel);
  text-align: start;
}
td { border-radius: 3px; background: #ffffff0d; }

@media (max-width: 800px) {
  .inspector { grid-template-columns: minmax(0, 1fr); }
}

/* Only their colors tell these apart, so a high-contrast theme mustn't take those away. */
@media (forced-colors: active) {
  li.solved::before, td.solved, .pool-map span { forced-color-adjust: none; }
  td.in-order { outline-color: CanvasText; }
  .pool-map span { padding-inline: 0.25rem; border-radius: 3px; background: black; }
}
