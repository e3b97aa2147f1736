.controls { position: sticky; top: 4rem; display: grid; gap: 1rem; }
section { display: grid; gap: 0.7rem; align-content: start; }
.dispatch { --primary: var(--policy); --primary-text: var(--policy); border-top: 2px solid var(--policy); }
.dispatch h2 { color: var(--policy); }

.slider { gap: 0.15rem; }
.slider span { display: flex; justify-content: space-between; font-weight: 400; }
.slider input { width: 100%; margin: 0; }

.verdict { min-height: 4.5em; margin: 0; color: var(--muted-foreground); }
.verdict b { color: var(--carrying); }
.verdict.behind b { color: var(--lost); }

.storms { display: grid; grid-template-columns: 1fr 1fr; gap: 0.35rem; }
.storms [aria-pressed="true"] { border-color: var(--rain); background: #6db6ff26; color: var(--rain); }
.effect { color: var(--muted-foreground); }
.day { display: flex; align-items: center; justify-content: space-between; }

@media (max-width: 1100px) {
  .controls { position: static; grid-template-columns: repeat(auto-fit, minmax(16rem, 1fr)); }
}
