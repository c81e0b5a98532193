#!/usr/bin/env node
// With 32 standing trees, however inbred, a change has to show within half a second in every view.
import assert from "node:assert/strict";
import { withPage } from "./support/chromium.mjs";
import { inbredRegister } from "./support/records.mjs";

// Every letter has a clause, and most of them ask about ancestry.
const clauses = [
  { related_at_most: 4 },
  { one_and_other: [[{ descends_from: 6 }, "fully_recorded"], [{ at_least: ["harvest", 1700] }]] },
  { either_parent: [{ free_of: 7 }, { descends_from: 0 }] },
  { flower_together: 3 },
];
const rules = Array.from({ length: 26 }, (_, id) => ({ id, clause: clauses[id % 4], is_on: true }));

// The plan is full, of the most inbred crosses.
const crosses = Array.from({ length: 12 }, (_, at) => ({ older: 35 + at, younger: 47 }));
const plan = { places: 12, crosses };

await withPage(async inPage => {
  for (const motherBack of [1, 2]) {
    const times = await inPage(timeChanges, { rules, plan, register: inbredRegister(motherBack) });
    console.log(times);
    assert.deepEqual(Object.entries(times).filter(([, milliseconds]) => milliseconds > 500), []);
  }
});

// Each time is the best of four, so that a busy machine doesn't decide it.
async function timeChanges(work) {
  const drawn = () => new Promise(done => requestAnimationFrame(() => setTimeout(done)));
  while (!document.querySelector(".totals")) await drawn();
  const counts = () => document.querySelector(".clauses").textContent;

  function saveFromAnotherTab() {
    const [key, newValue] = ["cocoa-crossing", JSON.stringify(work)];
    localStorage.setItem(key, newValue);
    dispatchEvent(new StorageEvent("storage", { key, newValue, storageArea: localStorage }));
  }

  const changes = {
    clause: () => document.querySelector("[aria-label='Use clause A']").click(),
    parent: () => {
      const { parents } = work.register.added[0];
      parents.father = parents.father === "unknown" ? { tree: 30 } : "unknown";
      saveFromAnotherTab();
    },
  };

  saveFromAnotherTab();
  const times = {};
  for (const tab of document.querySelectorAll("[role=tab]")) {
    tab.click();
    await drawn();
    for (const [name, change] of Object.entries(changes)) {
      let best = Infinity;
      for (let run = 0; run < 4; run++) {
        const [before, start] = [counts(), performance.now()];
        change();
        do await drawn(); while (counts() === before);
        best = Math.min(best, performance.now() - start);
      }

      times[`${tab.querySelector("span").textContent}, ${name}`] = Math.round(best);
    }
  }

  return times;
}
