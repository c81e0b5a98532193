.orchard { --row-background: var(--sheet); font-size: .88rem; outline: none }
.orchard :global(td) { white-space: nowrap }
.orchard :global(:is(th, th *)) { white-space: normal }
.orchard :global(td.names) { min-width: 6.5rem; white-space: pre-wrap; overflow-wrap: anywhere }
p { margin: .7rem 0 0; color: var(--muted-foreground); font-size: .8rem }
strong { font-family: var(--font-heading); font-size: 1rem }

header { display: flex; flex-wrap: wrap; align-items: center; gap: .4rem .8rem; margin-bottom: .6rem }
header p { margin: 0 }

.gap { margin-left: .4rem; color: var(--flag) }
.score { color: var(--muted-foreground) }
.score.good { color: var(--success); font-weight: 700 }
.tag { display: block; width: fit-content; margin-block: .1rem; padding: 0 .4rem; border: 1px solid var(--flag); border-radius: 6px; color: var(--flag-ink); font-size: .72rem }
.tag.retired { border-color: currentcolor; border-style: dashed; color: var(--muted-foreground) }
.orchard :global(tr:has(.retired)) { --row-background: var(--paper) }

/* If the table has to scroll, each tree's menu stays in view, as its name does. */
.orchard :global(td:last-child) { position: sticky; right: 0; background: var(--row-background) }

@media (width >= 48rem) {
  .orchard :global(:is(td, th)) { padding-inline: .45rem }
  .orchard :global(th) { padding-bottom: .25rem }
  .orchard :global(th button) { text-align: inherit }
}
