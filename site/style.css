@import "stet/look";

@palette { color: #4aa8ff; gray: cool }

:root {
  --font-size: 14.5px;
  --panel: #131c29;
  --line: #ffffff17;

  /* Each of these means the same thing on the maps, in the charts and in the figures. */
  --carrying: #35d9b0;
  --empty: #ffab3d;
  --free: #667b99;
  --waiting: #f4f7fb;
  --lost: #ff5d7a;
  --rain: #6db6ff;
}

.console { max-width: 1720px; margin: 0 auto; padding: 1rem 1.25rem 3rem; }
.console > header { display: flex; flex-wrap: wrap; align-items: baseline; gap: 0 1rem; }
.console > header h1 { margin: 0; font-size: 1.4rem; }
.console > header p { margin: 0; color: var(--muted-foreground); }

.policies { display: grid; grid-template-columns: 1fr 1fr; gap: 1rem; }
