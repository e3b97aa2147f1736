.baseline {
  display: flex;
  flex-wrap: wrap;
  align-items: center;
  gap: 0.3rem 0.75rem;
  margin-bottom: 0.75rem;
  color: var(--muted-foreground);
}

.cells { display: grid; grid-template-columns: auto repeat(7, minmax(0, 1fr)); gap: 3px; }
.axis {
  place-self: center;
  padding: 0.1rem 0;
  color: var(--muted-foreground);
  font-size: 0.8rem;
  white-space: nowrap;
}
.axis:nth-child(8n + 1) { justify-self: end; padding-right: 0.4rem; }
.cell, .pending { height: 2.9rem; border-radius: 4px; background: #ffffff0a; }
.cell {
  position: relative;
  display: grid;
  place-content: center;
  gap: 0;
  line-height: 1.15;
  text-align: center;
}
.cell:hover { outline: 1px solid white; }
.cell[aria-pressed="true"] { z-index: 1; outline: 2px solid var(--pooled); }
.cell :global(b), .cell :global(small) { position: relative; color: white; }
.cell :global(small) { opacity: 0.8; }
.tint { position: absolute; inset: 0; border-radius: inherit; background: var(--carrying); }
.tint.worse { background: var(--lost); }

@media (max-width: 800px) {
  .axis, .cell { font-size: 0.72rem; }
}

/* The look leaves a pressed button's colors to us. The chosen cell swaps the theme's own two. */
@media (forced-colors: active) {
  .cell[aria-pressed="true"] { outline-color: Highlight; background: ButtonText; color: ButtonFace; }
  .cell[aria-pressed="true"] :global(*) { background: none; color: inherit; }
}
