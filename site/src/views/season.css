.season { display: grid; gap: .7rem; outline: none }
header { display: flex; flex-wrap: wrap; align-items: center; gap: .5rem }
header label { display: flex; flex: auto; align-items: center; gap: .5rem; margin: 0; white-space: nowrap }
header select { width: auto }

ol { display: grid; gap: .45rem; margin: 0; padding: 0; list-style: none }
li { margin: 0; padding: .6rem .7rem; border: 1px solid var(--line); border-radius: 10px }

.free { border-style: dashed; color: var(--muted-foreground); font-size: .85rem; text-align: center }

.planned-cross { display: grid; grid-template-columns: auto minmax(0, 1fr) minmax(0, 1.15fr) auto; align-items: center; gap: .4rem .8rem }
.planned-cross.chosen { border-color: var(--foreground) }
.planned-cross > span { display: flex }
.planned-cross :global(.mark) { width: 2.1rem; height: 2.1rem }
.link { color: inherit; font: 600 1.1rem var(--font-heading); text-align: start; text-decoration: none }
.link:disabled { opacity: 1 }
.link:enabled:hover { text-decoration: underline }
small { display: block; color: var(--muted-foreground) }
.concern { color: var(--destructive); font-weight: 600 }
.seedling { grid-column: 2 / -1; justify-self: start }

.advice { margin: 0; color: var(--muted-foreground); font-size: .85rem }
.count { margin-left: .1rem }
.toggle { justify-content: center }

@media (width < 40rem) {
  .planned-cross { grid-template-columns: auto minmax(0, 1fr) auto }
  .calendar { grid-area: 2 / 1 / 3 / -1 }
  .seedling { grid-column: 1 / -1 }
}
