.orchard { --row-background: var(--sheet); font-size: .88rem; outline: none }
.orchard :global(:is(td, th)) { white-space: nowrap }
p { margin: .7rem 0 0; color: var(--muted-foreground); font-size: .8rem }
strong { font-family: var(--font-heading); font-size: 1rem }

header { display: flex; flex-wrap: wrap; align-items: center; gap: .4rem .8rem; margin-bottom: .6rem }
header p { margin: 0 }

.gap { margin-left: .4rem; color: var(--flag) }
.score { color: var(--muted-foreground) }
.score.good { color: var(--success); font-weight: 700 }
.tag { margin-left: .4rem; padding: .1rem .4rem; border: 1px solid var(--flag); border-radius: 6px; color: var(--flag-ink); font-size: .72rem }
.tag.retired { border-color: currentcolor; border-style: dashed; color: var(--muted-foreground) }
.orchard :global(tr:has(.retired)) { --row-background: var(--paper) }
