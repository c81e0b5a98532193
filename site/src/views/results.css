.results {
  display: grid;
  grid-template-columns: minmax(0, 1fr) clamp(19rem, 23vw, 22rem);
  align-items: start;
  gap: inherit;
}

@media (width < 78rem) {
  .results { grid-template-columns: minmax(0, 1fr) }
}

.views { display: grid; grid-template-columns: minmax(0, 1fr); gap: .7rem; padding-top: .4rem }
.views :global([role="tabpanel"]) { margin: 0; padding: 0 }
.views:only-child { grid-column: 1 / -1 }
