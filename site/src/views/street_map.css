.streets { display: block; width: 100%; background: var(--ground); }
path { fill: none; stroke-linecap: round; stroke-linejoin: round; }
.river { stroke: #0f2c47; stroke-width: 250; }
.parks { fill: #10281f; }
.lanes { stroke: #1b2737; stroke-width: 14; }
.avenues { stroke: #263549; stroke-width: 28; }
.bridges { stroke: #40536d; stroke-width: 34; }

text {
  fill: #8395ad;
  stroke: var(--ground);
  stroke-width: 30;
  paint-order: stroke;
  font-size: 96px;
  letter-spacing: 12px;
  text-anchor: middle;
  text-transform: uppercase;
}
