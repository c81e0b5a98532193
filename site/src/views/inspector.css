.inspector { display: grid; gap: .7rem; font-size: .85rem; outline: none }
p { margin: 0 }
section { display: grid; gap: .4rem; padding-top: .6rem; border-top: 1px solid var(--line) }
h3 { margin: 0; font-size: 1rem }

.parents { display: grid; grid-template-columns: 1fr auto 1fr; align-items: center; gap: .4rem; font-size: 1.2rem }
.parents select { width: 100%; min-width: 0; border-color: var(--line); font: 600 1.15rem var(--font-heading) }
.parents .first { color: var(--first) }
.parents .second { color: var(--second) }

.ruling { display: flex; align-items: center; gap: .6rem; padding: .45rem .55rem; border-radius: 8px; background: var(--secondary); font-size: .95rem }
.ruling > span { display: flex }
.ruling.permitted { background: var(--success-soft); color: var(--success) }
.ruling.unsure { background: var(--flag-soft); color: var(--flag-ink) }

.checks { display: grid; gap: .45rem; margin: 0; padding: 0; list-style: none }
.checks:empty { display: none }
.checks li { display: grid; grid-template-columns: auto 1fr auto; align-items: start; gap: .55rem; margin: 0 }
.reason { align-self: center; line-height: 1.35 }
.answer { font-size: 1.1rem; line-height: 1.5rem }
.answer-yes { color: var(--success) }
.answer-unsure { color: var(--flag-ink) }
.answer-no { color: var(--destructive) }

.flag { display: flex; gap: .5rem; padding: .45rem .55rem; border-radius: 8px; background: var(--flag-soft); color: var(--flag-ink) }
.flag :global(svg) { flex: none; margin-top: .2em }
