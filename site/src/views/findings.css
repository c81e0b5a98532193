.findings { margin-top: .9rem; padding-top: .8rem; border-top: 1px solid var(--line) }
h3 { margin: 0; font-size: 1rem }
p { margin: .1rem 0 .6rem; color: var(--muted-foreground); font-size: .85rem }
.elsewhere { margin: .7rem 0 0 }

.gaps { display: grid; grid-template-columns: repeat(auto-fit, minmax(7.5rem, 1fr)); gap: .6rem }
label { margin: 0; font-size: .85rem }
select { width: 100%; min-width: 0 }
.unknown { border-color: var(--flag); background-color: var(--flag-soft); color: var(--flag-ink) }
