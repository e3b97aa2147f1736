.heat-map {
  display: grid;
  grid-template-columns: minmax(0, 7fr) minmax(0, 4fr);
  gap: 1rem 2rem;
}

.findings { display: grid; align-content: start; gap: 1rem; color: var(--muted-foreground); }
.findings p { margin: 0; }
.findings > div { padding-left: 0.8rem; border-left: 3px solid var(--pooled); }
.findings > .helps { border-color: var(--carrying); }
.findings > .hurts { border-color: var(--lost); }
h3 { margin: 0 0 0.15rem; color: var(--foreground); font-size: 1rem; }
h3 :global(button) { font: inherit; }

@media (max-width: 800px) {
  .heat-map { grid-template-columns: minmax(0, 1fr); }
}
