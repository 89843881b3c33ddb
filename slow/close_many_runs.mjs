#!/usr/bin/env node
// Closes run after run of 30,000 new calls in Chromium, until the page refuses one. Each step has a
// new tab, and a run has to be closed in the next tab just if the page said so. It takes about 45
// minutes. From the project's top:
//
//     stet build && SITE=site/tmp/site slow/close_many_runs.mjs
import assert from "node:assert/strict";
import { open_tab, quit } from "../test/chromium.mjs";

const calls = 30_000;
const last_run = 52;

function batch_for(run) {
  const rows = Array.from({ length: calls }, (_, i) => {
    const call = (run - 1) * calls + i;
    const start = new Date(Date.UTC(2027, 0, 4) + call * 2000).toISOString();
    const rest = `${30 + (i % 300)},0207946${1000 + (i % 9000)},0770090${1000 + (i % 9000)}`;
    return `C${10_000_000 + call},1,Y,${start.slice(0, 10)} ${start.slice(11, 19)},${rest}`;
  });

  return ["ref,seq,last,start,secs,caller,called", ...rows].join("\n");
}

async function add_batch(tab, run) {
  if (run === 1) await tab.click("Clear the sample");
  await tab.click("Add batch");
  await tab.until(`document.querySelector("#records")`);
  await tab.run(`fill("#records", ${JSON.stringify(batch_for(run))})`);
  await tab.until(`document.querySelector("#batch-switch")`);
  await tab.run(`fill("#batch-switch", "North")`);
  await tab.click("Save batch");
  if (run === 1) await tab.click("Save switch");
  await tab.until(`texts(".batches li").length`);
}

async function expect_open(tab, run, billed) {
  assert.equal(await tab.run(`texts(".closed-run").length`), run - 1);
  assert.equal(await tab.run(`texts(".ledger .amount")[1] ?? "no batch"`), billed);
}

// Returns whether the page said that the run is closed.
async function close_run(tab, run) {
  await tab.click(`Close run ${run}`);
  await tab.until(`button("Close the run")`);

  // A toast may come and go while the page is too busy to be asked.
  await tab.run(`
    var said = "";
    new MutationObserver(() => (said ||= texts(".toast, [role=alert]").join("")))
      .observe(document.body, { childList: true, subtree: true });
  `);
  const start = Date.now();
  await tab.click("Close the run");
  await tab.until("said");
  const seconds = ((Date.now() - start) / 1000).toFixed(1);
  const said = await tab.run("said");
  console.log(`${said} (${seconds} s)`);
  if (said.startsWith(`Run ${run} is closed.`)) return true;
  assert(said.startsWith(`Run ${run} wasn't closed, since it couldn't be saved.`));
  return false;
}

try {
  let tab = await open_tab();
  for (let run = 1; run <= last_run; run++) {
    await add_batch(tab, run);
    await tab.close();
    tab = await open_tab();
    await expect_open(tab, run, "5,385,000 s");
    const is_closed = await close_run(tab, run);
    const expected = is_closed ? [run + 1, "no batch"] : [run, "5,385,000 s"];
    await expect_open(tab, ...expected);
    await tab.close();
    tab = await open_tab();
    await expect_open(tab, ...expected);
    if (!is_closed) break;
  }
} finally {
  await quit();
}
