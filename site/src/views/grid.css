.frame { --names: 4.4rem; --least-width: calc(var(--names) + var(--trees) * 1.6625rem); container-type: inline-size }
.frame.long-names { --names: 7rem }

/* The hint has a height only while the grid is wider than its frame. */
.scroll-hint { max-height: calc((var(--least-width) + 2px - 100cqw) * 1000); margin: 0; overflow: hidden }
.scroll-hint span { display: flex; align-items: center; justify-content: center; gap: .4rem; margin-bottom: .4rem; padding: .25rem; border-radius: 6px; background: var(--secondary); font-size: .8rem; font-weight: 600 }

.scroller { position: relative; overflow-x: auto; padding: 0 3px 3px 0; scroll-padding-inline: calc(var(--names) + 1.7rem) 1.7rem; scrollbar-color: var(--input) var(--secondary) }

table { width: 100%; min-width: var(--least-width); max-width: calc(var(--names) + var(--trees) * 3.2rem); table-layout: fixed; border-collapse: separate; border-spacing: 0 }
tr, th, td { height: auto; padding: 0; border: 0; background: none }
th { color: var(--muted-foreground); font-size: .78rem; font-weight: 500; line-height: 1.05 }

thead td { width: var(--names) }
thead th { padding-bottom: .4rem; text-align: center; vertical-align: bottom }
thead th span { display: inline-block; white-space: pre; writing-mode: vertical-rl; rotate: 180deg }

thead td, tbody th { position: sticky; left: 0; z-index: 2; background: var(--sheet) }
tbody th { padding-right: .3rem; border-right: 3px solid transparent; background-clip: padding-box; text-align: right; white-space: pre-wrap; overflow-wrap: anywhere }
tbody th span { display: block }
tbody td { padding: 1px }

.itself { background: radial-gradient(circle, var(--line) 0 2.5px, transparent 3px) }

.cell { position: relative; display: block; width: 100%; min-height: 0; padding: 0; border-radius: 5px; aspect-ratio: 1 }
.cell :global(.mark) { position: absolute; inset: 0; width: 100%; height: 100%; transition: background-color .2s }
.cell:hover { outline: 2px solid var(--input) }
.cell.mirror { z-index: 1; outline: 2px dashed var(--foreground); outline-offset: 0 }
.cell[aria-pressed="true"] { z-index: 1; outline: 3px solid var(--foreground); outline-offset: 0 }
.cell:focus-visible { outline-color: var(--ring) }

tbody th.chosen { color: var(--first); font-weight: 700 }
thead th.chosen { color: var(--second); font-weight: 700 }

.planned::after {
  content: "";
  position: absolute;
  inset: auto 2px 2px auto;
  width: 10px;
  height: 10px;
  border: 2px solid #35190d;
  border-radius: 50%;
  background: #fff;
}
