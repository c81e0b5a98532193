.results {
  display: grid;
  grid-template-columns: minmax(0, 1fr) clamp(19rem, 23vw, 22rem);
  align-items: start;
  gap: inherit;
}

.views { display: grid; grid-template-columns: minmax(0, 1fr); gap: .7rem; padding-top: .4rem }
.views:only-child { grid-column: 1 / -1 }
.views :global([role="tabpanel"]) { margin: 0; padding: 0 }
.views :global([role="tablist"]) { flex-wrap: wrap; row-gap: 0 }

.pointer { display: none }

@media (width < 78rem) {
  .results { grid-template-columns: minmax(0, 1fr) }

  .pointer {
    position: sticky;
    bottom: .5rem;
    z-index: 3;
    display: flex;
    align-items: center;
    justify-content: space-between;
    gap: .5rem;
    margin: 0;
    padding: .4rem .4rem .4rem .7rem;
    border: 1px solid var(--line);
    border-radius: 8px;
    background: var(--paper);
    font-size: .85rem;
  }
}

@media (width < 40rem) {
  .views { padding-inline: .6rem }
  .views :global([role="tablist"]) { column-gap: .9rem }
}
