#!/usr/bin/env node
// Opens the largest backup that the page's limits allow in the built site, and then files that are
// far too large or too deep to be one.
import assert from "node:assert/strict";
import { withPage } from "./support/chromium.mjs";
import { figures, inbredRegister } from "./support/records.mjs";

// Nothing limits the qualities in a half, so each has far more than a breeder would write.
const half = Array.from({ length: 40 }, (_, at) => ({ at_least: ["harvest", 800 + at] }));
const farmTrees = Array.from({ length: 16 }, (_, at) => 16 + at);
const work = {
  rules: Array.from({ length: 26 }, (_, id) => ({
    id,
    clause: { one_and_other: [half, half] },
    is_on: true,
  })),
  findings: [[15, "father"], [27, "father"], [31, "mother"], [31, "father"]]
    .map(([tree, role]) => ({ gap: { tree, role }, parent: 0 })),
  plan: { places: 12, crosses: Array.from({ length: 12 }, (_, at) => ({ older: 16, younger: 17 + at })) },
  register: { ...inbredRegister(2), corrected: farmTrees.map(figures) },
};

await withPage(async inPage => {
  const saved = JSON.stringify(work);
  const backup = JSON.stringify({ cocoa_crossing_backup: work });
  assert.deepEqual(await inPage(open, backup, 1), { isRefused: false, saved });
  assert.deepEqual(await inPage(open, "Parent,Other parent\n", 1_000_000), { isRefused: true, saved });
  assert.deepEqual(await inPage(open, '{"cocoa_crossing_backup":', 100_000), { isRefused: true, saved });
});

// Chooses a file that has `count` copies of the text, and agrees if the page asks.
async function open(text, count) {
  async function find(selector) {
    while (!document.querySelector(selector)) await new Promise(requestAnimationFrame);
    return document.querySelector(selector);
  }

  const field = await find("input[type=file]");
  const chosen = new DataTransfer();
  chosen.items.add(new File([text.repeat(count)], "work.json"));
  field.files = chosen.files;
  field.dispatchEvent(new Event("change", { bubbles: true }));

  const reply = await find("dialog .danger, .toast button");
  const isRefused = reply.closest(".toast")?.textContent.includes("isn't a backup") ?? false;
  reply.click();
  while (reply.isConnected) await new Promise(requestAnimationFrame);
  return { isRefused, saved: localStorage.getItem("cocoa-crossing") };
}
