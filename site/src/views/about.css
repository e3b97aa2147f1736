.about { width: 42rem; max-width: calc(100vw - 2rem); background: var(--panel); }
header { display: flex; align-items: center; justify-content: space-between; }
h2 { margin: 0; }
h3 { margin: 1rem 0 0.2rem; color: var(--policy, var(--foreground)); font-size: 1rem; }
p, ul { margin: 0; color: var(--muted-foreground); }
