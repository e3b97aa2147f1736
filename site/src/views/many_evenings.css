.many-evenings { display: grid; grid-template-columns: minmax(0, 1fr); gap: 1rem; }
.toolbar, .actions { display: flex; flex-wrap: wrap; align-items: center; gap: 0.5rem; }
.progress, .left-out { margin: 0; color: var(--muted-foreground); }
.progress b { color: var(--foreground); }

.results { display: grid; grid-template-columns: minmax(0, 7fr) minmax(0, 4fr); gap: 1rem 2rem; }
.results > :global(.recommendation) { grid-column: -2; }

@media (max-width: 1300px) {
  .results { grid-template-columns: minmax(0, 1fr); }
  .results > :global(.recommendation) { max-width: 32rem; }
}
