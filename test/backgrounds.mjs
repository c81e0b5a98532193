#!/usr/bin/env node
// A printer and a high-contrast theme both leave out backgrounds, unless a style keeps them. So
// whatever the results say by a background alone, such as the flag, has to be kept.
import assert from "node:assert/strict";
import { withPage } from "./support/chromium.mjs";

await withPage(async inPage => {
  const patches = await inPage(patchesInEveryView);
  assert(patches.some(it => it.name === "span.mark.flagged::after"), "No flag was found.");
  assert.deepEqual([...new Set(patches.filter(it => !it.isKept).map(it => it.name))], []);
});

// A patch has a background, and no words, picture or border to show where it is.
async function patchesInEveryView() {
  const nextFrame = () => new Promise(requestAnimationFrame);
  while (!document.querySelector(".crossings")) await nextFrame();

  const patches = [];
  function look(element, part) {
    const style = getComputedStyle(element, part);
    if (style.backgroundColor === "rgba(0, 0, 0, 0)" || style.borderTopWidth !== "0px") return;
    const classes = [...element.classList].join(".");
    patches.push({
      name: `${element.localName}.${classes}${part}`,
      isKept: style.webkitPrintColorAdjust === "exact" && style.forcedColorAdjust === "none",
    });
  }

  for (const tab of document.querySelectorAll("[role=tab]")) {
    tab.click();
    while (tab.ariaSelected !== "true") await nextFrame();
    for (const element of document.querySelectorAll(".results :is(span, div)")) {
      if (getComputedStyle(element, "::after").content === '""') look(element, "::after");
      else if (!element.textContent && !element.querySelector("svg")) look(element, "");
    }
  }

  return patches;
}
