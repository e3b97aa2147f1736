.closer-look { padding-top: 0.3rem; }
.closer-look :global([role="tab"]) { font-size: 1.05rem; font-weight: 600; }
.closer-look :global([role="tabpanel"]) { padding-top: 1rem; }
.closer-look :global(tr) { --row-background: var(--panel); }

@media (max-width: 700px) {
  .closer-look :global([role="tablist"]) { gap: 0.75rem; }
  .closer-look :global([role="tab"]) {
    flex: 1;
    height: auto;
    padding-block: 0.4rem;
    font-size: 0.9rem;
    white-space: normal;
  }
}

@media (max-width: 520px) {
  .closer-look :global([role="tablist"]) { display: grid; grid-template-columns: 1fr 1fr; gap: 0; }
}
