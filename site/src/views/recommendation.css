.recommendation { display: grid; grid-template-columns: minmax(0, 1fr); align-content: start; }
input { max-width: 9rem; }
p { margin: 0; color: var(--muted-foreground); }
.mistake { margin: 0.3rem 0 0.7rem; color: var(--lost); }

.best, .about-as-good { padding-left: 0.8rem; border-left: 3px solid var(--pooled); }
.about-as-good { margin-top: 1rem; border-color: var(--free); }
h3 { margin: 0 0 0.15rem; font-size: 1rem; }
h3 :global(button) { font: inherit; }
ol { display: flex; flex-wrap: wrap; gap: 0.3rem 1.2rem; margin: 0.3rem 0 0; padding: 0; list-style: none; }

.best :global(:is(th, td)) { height: auto; padding: 0.3rem 0 0.3rem 0.4rem; white-space: normal; }
.best :global(:is(th, td):first-child) { padding-left: 0; }
