.many-evenings { display: grid; grid-template-columns: minmax(0, 1fr); gap: 1rem; }
.toolbar { display: flex; flex-wrap: wrap; align-items: center; gap: 0.5rem; }
.progress { margin: 0; color: var(--muted-foreground); }
.progress b { color: var(--foreground); }
