@import "stet/look";

@palette { color: #8f3f1a; gray: warm }

:root {
  --font-heading: "Iowan Old Style", "Palatino Linotype", Palatino, Georgia, serif;
  --radius: 8px;

  --paper: light-dark(#f7f0e3, #1b1512);
  --sheet: light-dark(#fffdf8, #261e19);
  --line: light-dark(#e5d8c3, #40342b);
  --leaf: light-dark(#25753f, #2f8a4e);
  --leaf-ink: #fff;
  --flag: light-dark(#d98700, #f2b53c);
  --flag-soft: light-dark(#fdeab8, #4d3a12);
  --flag-ink: light-dark(#744600, #f9d98d);

  /* The two trees of the chosen pair keep these colors everywhere. */
  --first: light-dark(#b23c17, #f59267);
  --second: light-dark(#22629e, #7db8ee);
}

html, body { background: var(--paper) }

/* On a small screen, bars stick to the top and the bottom, and mustn't cover what has the focus. */
@media (width < 78rem) {
  html { scroll-padding-block: 4rem }
}

h1, h2, h3 { font-family: var(--font-heading); letter-spacing: 0 }

/* These name a file or a tree. A name may be one long word, or have several spaces in a row. */
dialog, .toast, [role="tooltip"], .inspector, .pointer, .planned-cross .link, .concern, .legend, .fitting {
  white-space: pre-wrap;
  overflow-wrap: anywhere;
}

.panel {
  padding: 1rem;
  border: 1px solid var(--line);
  border-radius: 12px;
  background: var(--sheet);
}

/* A mark is the square that stands for a verdict or a clause, in the grid and wherever it's cited. */
.mark {
  position: relative;
  display: inline-grid;
  flex: none;
  place-items: center;
  width: 1.5rem;
  height: 1.5rem;
  overflow: hidden;
  border-radius: 5px;
  background: var(--secondary);
  font-size: .78rem;
  font-weight: 600;
  line-height: 1;
}

.mark svg { width: 76%; height: 76% }
.mark.permitted { background: var(--leaf); color: var(--leaf-ink) }

.mark.lettered {
  background: light-dark(oklch(.93 .032 var(--hue)), oklch(.33 .042 var(--hue)));
  color: light-dark(oklch(.47 .11 var(--hue)), oklch(.8 .08 var(--hue)));
}

.mark.shaded {
  background: color-mix(in oklch, light-dark(#6b2a10, #f0a36a) var(--depth), light-dark(#fbf1dc, #30251e));
  color: light-dark(#1f0f06, #fff);
  font-size: .72rem;
  letter-spacing: -.04em;
  font-weight: 500;
}

.mark.long { font-size: .56rem }
.mark.deep { color: light-dark(#fff, #1f0f06) }

.mark.unsure { background: var(--flag-soft); color: var(--flag-ink); box-shadow: inset 0 0 0 1px var(--flag) }

.mark.flagged::after {
  content: "";
  position: absolute;
  inset: 0 0 auto auto;
  width: 32%;
  height: 32%;
  background: var(--flag);
  clip-path: polygon(0 0, 100% 0, 100% 100%);
}

/* These are nothing but a background, which a printer or a high-contrast theme would leave out. */
.mark.flagged::after, .track, .months span, .swatch {
  -webkit-print-color-adjust: exact;
  print-color-adjust: exact;
  forced-color-adjust: none;
}

.pod { fill: var(--pod, #fbc94c) }
.pod .ribs { fill: none; stroke: var(--ribs, #b5661b); stroke-width: .9; stroke-linecap: round }

.legend {
  display: flex;
  flex-wrap: wrap;
  gap: .4rem 1.1rem;
  margin: .9rem 0 0;
  padding: 0;
  color: var(--muted-foreground);
  font-size: .8rem;
  list-style: none;
}

.legend li { display: flex; align-items: center; gap: .4rem; margin: 0 }
