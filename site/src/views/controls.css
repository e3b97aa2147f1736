.controls { display: grid; gap: 1rem; }
section { display: grid; gap: 0.7rem; align-content: start; }
.dispatch { border-top: 2px solid var(--policy); }
.dispatch h2 { color: var(--policy); }

.slider { gap: 0.15rem; }
.slider span { display: flex; justify-content: space-between; font-weight: 400; }
.slider :global(input) { width: 100%; margin: 0; }

.verdict { min-height: 4.5em; margin: 0; color: var(--muted-foreground); }
.verdict b { color: var(--carrying); }
.verdict.behind b { color: var(--lost); }

.storms { display: grid; grid-template-columns: 1fr 1fr; gap: 0.35rem; }
.storms [aria-pressed="true"] {
  background: var(--rain);
  color: var(--background);
  font-weight: 600;
}
.effect { color: var(--muted-foreground); }
.day, .day label { display: flex; align-items: center; gap: 0.35rem; font-weight: 400; }
.day input { width: 3rem; padding-inline: 0.25rem; text-align: center; }
.day small { flex: 1; color: var(--muted-foreground); white-space: nowrap; }

@media (min-width: 1101px) and (min-height: 600px) {
  .controls { position: sticky; top: 4rem; }
}

@media (max-width: 1100px) {
  .controls { grid-template-columns: repeat(auto-fit, minmax(16rem, 1fr)); }
  .verdict { min-height: 3em; }
}
