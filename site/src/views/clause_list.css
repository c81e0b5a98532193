.clauses { display: grid; grid-template-columns: minmax(0, 1fr); gap: .6rem; outline: none }
header { display: flex; align-items: center; justify-content: space-between; min-height: 2rem }
h2 { margin: 0; font-size: 1.2rem }
p { margin: 0 }
.unread { display: grid; justify-items: start; gap: .5rem }

.clauses :global(li:has(.clause)) {
  align-items: start;
  gap: 0;
  padding: .65rem .65rem .3rem .1rem;
  border: 1px solid var(--line);
  border-radius: 12px;
  background: var(--sheet);
}

.clause { display: grid; flex: 1; grid-template-columns: auto minmax(0, 1fr) auto; align-items: start; gap: .2rem .55rem; min-width: 0 }
.sentence { padding-top: .1rem; line-height: 1.4 }
.clause > input { margin-top: .15rem }
.off .sentence, .off > :global(.mark) { opacity: .55 }

footer { display: flex; grid-column: 1 / -1; align-items: center }
.effect { flex: 1 }
.effect, .counting { color: var(--muted-foreground); font-size: .75rem }
.editor { display: grid; grid-column: 1 / -1; gap: .7rem; margin-left: -1.1rem; padding: .65rem 0 .4rem; border-top: 1px solid var(--line) }

.add { justify-content: center; border: 1px dashed var(--input); border-radius: 12px; background: none; box-shadow: none }
.choice { display: grid; padding-block: .15rem; text-align: start }
.choice small { color: var(--muted-foreground) }

/* The clauses scroll by themselves, so that the grid stays in view while the last one is edited. */
@media screen and (width >= 56rem) {
  .clauses {
    position: sticky;
    top: 1rem;
    max-height: calc(100dvh - 7rem);
    margin: -4px;
    padding: 4px;
    overflow-y: auto;
    scrollbar-width: thin;
  }
}
