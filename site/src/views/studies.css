/* A fixed least height keeps the page from jumping as the tabs change. */
.studies { --background: var(--panel); min-height: 34rem; padding-top: 0.3rem; }
.studies :global([role="tab"]) { font-size: 1.05rem; font-weight: 600; }
.studies :global([role="tabpanel"]) { padding-top: 1rem; }
