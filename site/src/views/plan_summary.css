.summary { display: grid; gap: .4rem; padding: .7rem; border-radius: 10px; background: var(--paper); font-size: .85rem }
p { margin: 0 }
.headline { font: 600 1.1rem var(--font-heading) }
.lead-in { color: var(--muted-foreground) }

.doubt { display: flex; gap: .5rem; color: var(--flag-ink) }
.doubt :global(svg) { flex: none; margin-top: .2em }

/* They're smaller than the look's, so as not to push the crosses out of sight. */
.stats { display: flex; flex-wrap: wrap; gap: .4rem .75rem }
.stats > div { flex: auto; padding-top: .3rem }
.stats dt { font-size: .75rem }
.stats dd { font-size: 1.1rem }
