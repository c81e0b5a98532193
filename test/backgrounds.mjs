#!/usr/bin/env node
// A printer and a high-contrast theme both leave out backgrounds, unless a style keeps them.
import assert from "node:assert/strict";
import { withPage } from "./support/chromium.mjs";

await withPage(async inPage => {
  await inPage(async () => {
    while (!document.querySelector(".crossings")) await new Promise(requestAnimationFrame);
  });

  const flag = await inPage(() => {
    const style = getComputedStyle(document.querySelector(".crossings .flagged"), "::after");
    return [style.webkitPrintColorAdjust, style.forcedColorAdjust];
  });
  assert.deepEqual(flag, ["exact", "none"], "The flag for unknown ancestry has to be kept.");
});
