.summary { margin: 0 0 0.75rem; color: var(--muted-foreground); }
.summary b { color: var(--policy); }
.served { color: var(--carrying); }
.lost { color: var(--lost); }
