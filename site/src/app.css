.masthead {
  position: relative;
  display: flex;
  flex-wrap: wrap;
  align-items: center;
  gap: .6rem .9rem;
  padding: .8rem max(1.25rem, 50vw - 48rem) calc(.8rem + 6px);
  background: #35190d;
  color: #fdf3e0;
}

/* The stripe along the bottom is woven like kente cloth. */
.masthead::after {
  content: "";
  position: absolute;
  inset: auto 0 0;
  height: 6px;
  background: repeating-linear-gradient(90deg,
    #f0a830 0 36px, #35190d 0 40px, #2f8049 0 64px, #35190d 0 68px,
    #f0a830 0 76px, #35190d 0 80px, #b8391f 0 104px, #35190d 0 108px);
}

.masthead hgroup { flex: 1 1 14rem }
.masthead h1 { margin: 0; color: inherit; font-size: 1.7rem; line-height: 1.15 }
.masthead hgroup p { margin: 0; color: #dcc3a5; font-size: .9rem }

.totals { display: flex; gap: 1.6rem; margin: 0; color: #dcc3a5; font-size: .9rem }
.totals strong { font: 600 1.7rem / 1 var(--font-heading); font-variant-numeric: lining-nums tabular-nums }
.totals span:nth-child(1) strong { color: #8fdc9f }
.totals span:nth-child(2) strong { color: #f7c55b }

.backups { display: flex; flex-direction: column; align-items: start; margin-right: .6rem; background: none }
.history { display: flex; margin-left: auto; padding-left: .6rem; background: none }

main {
  display: grid;
  grid-template-columns: clamp(19rem, 24vw, 23rem) minmax(0, 1fr);
  align-items: start;
  gap: 1.1rem;
  padding: 1.1rem max(1.25rem, 50vw - 48rem);
}

.colophon { margin: 0; padding: 0 max(1.25rem, 50vw - 48rem) 1.5rem; color: var(--muted-foreground); font-size: .8rem }

@media (width < 56rem) {
  main { grid-template-columns: minmax(0, 1fr) }
  .masthead, main, .colophon { padding-inline: .75rem }

  /* The title and the backups scroll away. The totals stay, since the grid is out of sight of the clauses. */
  .masthead { position: sticky; top: -8rem; z-index: 5; gap: 0 .6rem; padding-block: 0 .7rem }
  .masthead hgroup { flex-basis: calc(100% - 4rem); height: 5.6rem; align-content: center }
  .masthead h1 { font-size: 1.5rem }
  .masthead hgroup p { font-size: .8rem }
  .masthead:has(.backups :global(:focus-visible)) { top: 0 }
  .backups { flex: 0 0 100%; flex-direction: row; gap: .5rem; height: 2.4rem; margin: 0 }
  .totals { gap: .7rem; padding-top: .3rem; font-size: .8rem }
  .totals strong { font-size: 1.25rem }
  .history { padding: .3rem 0 0 }
}
