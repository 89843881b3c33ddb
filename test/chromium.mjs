// Serves the built page that SITE names, and drives it in Chromium, for what a page test can't do.
import assert from "node:assert/strict";
import { spawn } from "node:child_process";
import { mkdtempSync, readFileSync, rmSync } from "node:fs";
import { createServer } from "node:http";
import { tmpdir } from "node:os";
import { extname, join } from "node:path";
import { setTimeout as sleep } from "node:timers/promises";

const site = process.env.SITE;
const types = { ".html": "text/html", ".js": "text/javascript", ".css": "text/css" };

const server = createServer((request, response) => {
  const path = new URL(request.url, "http://localhost").pathname.replace(/\/$/, "/index.html");
  try {
    const body = readFileSync(join(site, path));
    response.writeHead(200, { "content-type": types[extname(path)] ?? "text/plain" }).end(body);
  } catch {
    response.writeHead(404).end();
  }
});
await new Promise((listening) => server.listen(0, "127.0.0.1", listening));

const profile = mkdtempSync(join(tmpdir(), "stitcher-"));
const chromium = spawn(
  process.env.CHROME_PATH ?? "chromium",
  ["--headless", "--no-sandbox", "--remote-debugging-pipe", `--user-data-dir=${profile}`],
  { stdio: ["ignore", "ignore", "ignore", "pipe", "pipe"] },
);

// Chromium's DevTools protocol, in which a zero byte ends each message.
const waiting = new Map();
let last_id = 0;
let unread = "";

function send(method, params = {}, sessionId) {
  chromium.stdio[3].write(`${JSON.stringify({ id: ++last_id, method, params, sessionId })}\0`);
  return new Promise((resolve, reject) => waiting.set(last_id, { resolve, reject }));
}

chromium.stdio[4].setEncoding("utf8").on("data", (chunk) => {
  const messages = (unread + chunk).split("\0");
  unread = messages.pop();
  for (const { id, method, result, error } of messages.map((text) => JSON.parse(text))) {
    if (method === "Inspector.targetCrashed") {
      for (const call of waiting.values()) call.reject(new Error("The tab crashed"));
    }

    if (error) waiting.get(id)?.reject(new Error(error.message));
    else waiting.get(id)?.resolve(result);
    waiting.delete(id);
  }
});

// These run in the page.
const helpers = `
  var button = (label) => [...document.querySelectorAll("button")].find(
    (found) => (found.ariaLabel ?? found.textContent.trim()) === label && !found.disabled);
  var texts = (selector) => [...document.querySelectorAll(selector)].map((it) => it.textContent);
  var fill = (selector, value) => Object.assign(document.querySelector(selector), { value })
    .dispatchEvent(new Event("input", { bubbles: true }));
  var is_saving = () => {
    const leaving = new Event("beforeunload", { cancelable: true });
    dispatchEvent(leaving);
    return leaving.defaultPrevented;
  };
`;

export async function open_tab() {
  const url = `http://127.0.0.1:${server.address().port}/`;
  const { targetId } = await send("Target.createTarget", { url });
  const { sessionId } = await send("Target.attachToTarget", { targetId, flatten: true });
  await send("Inspector.enable", {}, sessionId);
  const tab = {
    async run(code) {
      const params = { expression: helpers + code, returnByValue: true };
      const { result, exceptionDetails } = await send("Runtime.evaluate", params, sessionId);
      assert.equal(exceptionDetails, undefined);
      return result.value;
    },
    async until(code) {
      for (const start = Date.now(); !(await tab.run(`!!(${code})`)); await sleep(100)) {
        assert(Date.now() - start < 300_000, `Still waiting for ${code}`);
      }
    },
    async click(label) {
      await tab.until(`button("${label}")`);
      await tab.run(`button("${label}").click()`);
    },
    async close() {
      await tab.until(`!is_saving() || texts("[role=alert]").join("")`);
      await send("Target.closeTarget", { targetId });
    },
  };

  await tab.until(`button("Add batch")`);
  return tab;
}

export async function quit() {
  const exited = new Promise((resolve) => chromium.on("exit", resolve));
  send("Browser.close");
  await exited;
  server.close();
  rmSync(profile, { recursive: true, force: true, maxRetries: 5 });
}
