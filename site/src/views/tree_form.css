.tree-form { display: grid; grid-template-columns: repeat(2, minmax(0, 1fr)); gap: 0 .8rem }
h2, footer, .alert, .entry:has(#tree-name, #tree-flavour) { grid-column: 1 / -1 }
h2 { margin: 0 0 .7rem; overflow-wrap: anywhere }
.alert { margin: 0 0 .5rem }

/* Two fields that are side by side stay level, even if only one's label or note wraps. */
.entry { display: grid; grid-row: span 3; grid-template: subgrid / minmax(0, 1fr) }
label { align-self: end; margin: 0 0 .15rem; font-size: .85rem }
input, select { width: 100%; min-width: 0; scroll-margin-block: 4rem }
small { margin: .15rem 0 .55rem; color: var(--muted-foreground); font-size: .78rem; line-height: 1.3 }
.problem { color: var(--destructive); font-weight: 600 }
