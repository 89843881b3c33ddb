#!/usr/bin/env node
// Makes a change while a close is being saved. A page test can't, since each of its steps waits.
import assert from "node:assert/strict";
import { open_tab, quit } from "./chromium.mjs";

const summary = `[texts(".closed-run").length, ...texts(".tariff [aria-pressed=true]")]`;

try {
  const tab = await open_tab();
  await tab.click("Close run 1");
  await tab.until(`button("Close the run")`);
  await tab.run(`for (const label of ["Close the run", "Cancel", "30/6"]) button(label).click()`);
  await tab.until(`texts(".toast").length`);
  const [said] = await tab.run(`texts(".toast")`);
  assert.match(said, /^Run 1 wasn't closed, since it couldn't be saved. Another change was made/);
  assert.deepEqual(await tab.run(summary), [0, "30/6"]);
  await tab.close();
  assert.deepEqual(await (await open_tab()).run(summary), [0, "30/6"]);
} finally {
  await quit();
}
