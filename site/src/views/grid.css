.scroller { position: relative; overflow-x: auto; padding: 0 3px 3px 0 }

table { width: 100%; min-width: 31rem; table-layout: fixed; border-collapse: separate; border-spacing: 0 }
tr, th, td { height: auto; padding: 0; border: 0; background: none }
th { color: var(--muted-foreground); font-size: .78rem; font-weight: 500 }

thead td { width: 4.4rem }
thead th { padding-bottom: .4rem; text-align: center; vertical-align: bottom }
thead th span { display: inline-block; writing-mode: vertical-rl; rotate: 180deg }

thead td, tbody th { position: sticky; left: 0; z-index: 2; background: var(--sheet) }
tbody th { padding-right: .3rem; border-right: 3px solid transparent; background-clip: padding-box; text-align: right }
tbody td { padding: 1px }

.itself { background: radial-gradient(circle, var(--line) 0 2.5px, transparent 3px) }

.cell { position: relative; display: block; width: 100%; min-height: 0; padding: 0; border-radius: 5px; aspect-ratio: 1 }
.cell :global(.mark) { position: absolute; inset: 0; width: 100%; height: 100%; transition: background-color .2s }
.cell:hover { outline: 2px solid var(--input) }
.cell.mirror { z-index: 1; outline: 2px dashed var(--foreground); outline-offset: 0 }
.cell[aria-pressed="true"] { z-index: 1; outline: 3px solid var(--foreground); outline-offset: 0 }
.cell:focus-visible { outline-color: var(--ring) }

tbody th.chosen { color: var(--first); font-weight: 700 }
thead th.chosen { color: var(--second); font-weight: 700 }

.planned::after {
  content: "";
  position: absolute;
  inset: auto 2px 2px auto;
  width: 10px;
  height: 10px;
  border: 2px solid #35190d;
  border-radius: 50%;
  background: #fff;
}
