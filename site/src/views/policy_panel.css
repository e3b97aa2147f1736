.panel {
  overflow: hidden;
  padding: 0;
  border-top: 2px solid var(--policy);
  container-type: inline-size;
}

header {
  display: flex;
  align-items: baseline;
  justify-content: space-between;
  gap: 0.75rem;
  padding: 0.65rem 0.9rem 0;
}
h2 { color: var(--policy); }
.rule { margin: 0; color: var(--muted-foreground); font-size: 0.85rem; text-align: end; }

.readout {
  display: grid;
  grid-template-columns: repeat(4, 1fr);
  gap: 0.5rem;
  margin: 0;
  padding: 0.55rem 0.9rem 0.7rem;
}
dt, dd {
  margin: 0;
  color: var(--muted-foreground);
  font-size: 0.8rem;
  font-weight: 400;
  line-height: 1.25;
  white-space: nowrap;
}
dt + dd {
  color: var(--tone, var(--foreground));
  font-size: clamp(1.35rem, 4.5cqw, 1.6rem);
  font-weight: 650;
  font-variant-numeric: tabular-nums;
}
.completed { --tone: var(--carrying); }
.cancellations { --tone: var(--lost); }
.empty-driving { --tone: var(--empty); }

.fleet { display: grid; gap: 0.35rem; padding: 0.6rem 0.9rem 0.8rem; }
.fleet p { margin: 0; font-variant-numeric: tabular-nums; }
.bar {
  display: flex;
  height: 0.6rem;
  overflow: hidden;
  border-radius: 3px;
  background: var(--free);
  forced-color-adjust: none;
}
.bar .carrying { background: var(--carrying); }
.bar .driving-empty { background: var(--empty); }

/* Where four figures only just fit in a row, their words are a little smaller. */
@container (440px < width < 475px) {
  dt, dd + dd { font-size: 2.7cqw; }
}

@container (max-width: 440px) {
  .readout { grid-template-columns: 1fr 1fr; }
}
