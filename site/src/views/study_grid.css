.measures { margin-bottom: 0.5rem; }
.key { margin: 0.5rem 0 0; color: var(--muted-foreground); font-size: 0.85rem; }

.mark {
  display: inline-grid;
  place-items: center;
  width: 1.1em;
  height: 1.1em;
  border-radius: 50%;
  background: white;
  color: var(--background);
  vertical-align: -0.15em;
}
.mark-worse { border-radius: 2px; background: var(--background); color: white; }
.mark :global(svg) { width: 0.85em; height: 0.85em; stroke-width: 4; }
small .mark { margin-left: 0.3em; }

/* A mean is too wide for a phone's cell unless each radius is named above its row. */
@media (max-width: 700px) {
  .measures { display: grid; grid-template-columns: 1fr 1fr; height: auto; }
  .study-grid .means { grid-template-columns: repeat(7, minmax(0, 1fr)); gap: 2px; }
  .study-grid .means > :global(.axis:nth-child(8n + 1)) { grid-column: 1 / -1; justify-self: start; }
  .study-grid .means > :global(.axis:first-child) { display: none; }
  .study-grid .means > :global(.cell) { height: 3.2rem; padding-top: 0.3rem; align-content: start; }
  b, small { font-size: min(0.8rem, 2.7vw); }
  small .mark { display: grid; margin: 0.15em auto 0; font-size: 0.8rem; }
}
