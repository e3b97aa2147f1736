.spotlight, .story { --tone: var(--waiting); }
.stage-rider_coming { --tone: var(--empty); }
.stage-riding, .stage-completed { --tone: var(--carrying); }
.stage-gave_up, .stage-canceled { --tone: var(--lost); }

.spotlight {
  position: absolute;
  inset: 0;
  width: 100%;
  height: 100%;
  background: color-mix(in srgb, var(--ground) 60%, transparent);
  stroke-linejoin: round;
  stroke-linecap: round;
}
.route { fill: none; stroke: var(--tone); stroke-width: 36; }
.origin { fill: none; stroke: var(--tone); stroke-width: 28; }
.flag { fill: white; stroke: white; stroke-width: 22; }
.rider { fill: var(--tone); stroke: white; stroke-width: 20; }

/* The strip has room for the longest story. */
.story, .hint {
  display: flex;
  align-items: center;
  gap: 0.5rem;
  min-height: 3rem;
  margin: 0;
  padding: 0.3rem 0.3rem 0.3rem 0.7rem;
  border-left: 3px solid var(--tone, transparent);
  background: var(--muted);
  font-size: 0.9rem;
  font-variant-numeric: tabular-nums;
  line-height: 1.3;
}
.hint { color: var(--rain); }
.story p { flex: 1; margin: 0; }
.story b { color: var(--tone); }

@container (max-width: 400px) {
  .story, .hint { min-height: 4.2rem; }
}
