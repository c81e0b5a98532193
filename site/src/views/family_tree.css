.side-first { --side: var(--first) }
.side-second { --side: var(--second) }
.side-shared { --side: light-dark(#7b3fa6, #c99af0) }
.side-neither { --side: light-dark(#c4b295, #6d5c4d) }

.family { display: block; width: 100%; height: auto; background: var(--sheet); font-size: 13px; text-anchor: middle }
.orchard { fill: light-dark(#f1f5e4, #232a1c) }
.caption { fill: var(--success); font: italic 13px var(--font-heading); text-anchor: start }

.link { fill: none; stroke: var(--side); stroke-width: 2.5; stroke-linecap: round }
.side-neither .link { stroke-width: 1; opacity: .7 }
.link.found { stroke-dasharray: 2 5 }

.node { --pod: var(--side); --ribs: var(--sheet) }
.node circle { fill: var(--sheet); stroke: var(--side); stroke-width: 1.5 }
.node text { fill: var(--side); font-weight: 600; white-space: pre; stroke: var(--sheet); stroke-width: 3; stroke-linejoin: round; paint-order: stroke }
.node.side-neither text { fill: var(--muted-foreground); font-weight: 400 }
.node.chosen { --pod: #fbc94c; --ribs: #b5661b }
.node.chosen circle { fill: var(--side) }
.node.retired circle { stroke-dasharray: 4 3 }
.node.retired :global(.pod) { display: none }
.stamp { font-size: 10px }

[role="button"] { outline: none; cursor: pointer }
[role="button"]:is(:hover, :focus-visible) circle { stroke: var(--foreground); stroke-width: 3 }

.missing path { stroke: var(--flag); stroke-width: 1.5; stroke-dasharray: 3 2 }
.missing circle { fill: var(--flag-soft); stroke: var(--flag); stroke-width: 1.5 }
.missing text { fill: var(--flag-ink); font-size: 12px; font-weight: 700 }

.swatch { width: 1.1rem; height: 4px; border-radius: 2px; background: var(--side) }

/* This keeps the zoom buttons off the bottom row when the drawing is small. */
@media (width < 40rem) {
  .family { padding-bottom: 2rem }
}
