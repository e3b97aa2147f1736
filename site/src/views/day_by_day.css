h3 { margin: 0 0 0.15rem; font-size: 1.1rem; }
p { margin: 0; color: var(--muted-foreground); }
p:last-of-type { margin-bottom: 0.5rem; }
.standing b { color: var(--foreground); }
.pooled { color: var(--policy); }
