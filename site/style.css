@import "stet/look";

@palette { color: #4aa8ff; gray: cool }

:root {
  --font-size: 14.5px;
  --background: light-dark(white, #080d15);
  --muted-foreground: light-dark(#4a5668, #9dabbe);
  --secondary: light-dark(#e8edf4, #223044);
  --muted: light-dark(#e8edf4, #1a2636);
  --popover: light-dark(white, #1a2636);
  --panel: #131c29;
  --ground: #0b121c;
  --line: #ffffff17;

  /* Each of these means the same thing on the maps, in the charts and in the figures. */
  --carrying: #35d9b0;
  --empty: #ffab3d;
  --free: #667b99;
  --waiting: #f4f7fb;
  --lost: #ff5d7a;
  --rain: #6db6ff;
  --pooled: #b39dff;
}

.console { max-width: 1720px; margin: 0 auto; padding: 1rem 1.25rem 3rem; }
.console > header { display: flex; flex-wrap: wrap; align-items: baseline; gap: 0 1rem; }
.console > header h1 { margin: 0; font-size: 1.4rem; }
.console > header p { margin: 0; color: var(--muted-foreground); }
.console > header b { color: var(--empty); }
.console > header button { align-self: center; margin-inline-start: auto; }

.desk {
  display: grid;
  grid-template-columns: 17.5rem minmax(0, 1fr);
  align-items: start;
  gap: 1rem;
}
.desk > * { grid-column: 2; }
.desk > aside { grid-area: 1 / 1 / 4; }
/* Whatever takes the focus is scrolled clear of the timeline, which stays at the top. */
.desk * { scroll-margin-top: 4.5rem; }
.policies { display: grid; grid-template-columns: repeat(2, minmax(0, 1fr)); gap: 1rem; }

:where(.panel) { padding: 0.75rem 0.9rem 0.9rem; border-radius: 8px; background: var(--panel); }
.panel h2 { margin: 0; font-size: 1.05rem; white-space: nowrap; }
.nearest { --policy: #d5dbe5; }
.pooled { --policy: var(--pooled); }

@media (max-width: 1100px) {
  .desk { grid-template-columns: minmax(0, 1fr); }
  .desk > *, .desk > aside { grid-area: auto; }
}

@media (max-width: 700px) {
  .console { padding-inline: 0.75rem; }
  .console > header button { margin-inline-start: -0.5rem; }
  .desk * { scroll-margin-top: 9rem; }
  .policies { grid-template-columns: minmax(0, 1fr); }
}
