#!/usr/bin/env node
// Times the largest checks in the built page. A page test can't, since it has no real worker or clock.
import assert from "node:assert/strict";
import { spawn } from "node:child_process";
import fs from "node:fs";
import http from "node:http";
import os from "node:os";
import path from "node:path";

const maxWaitSeconds = 10;
const maxFreezeSeconds = 3;

const count = (n) => [...Array(n).keys()];
const sample = (header, row) => [header, ...count(500).map((n) => row(n).join(","))].join("\n");
const twoDigits = (n) => String(n).padStart(2, "0");
const root = (n) => Math.sqrt(n + 1.5).toPrecision(15);

const cases = [
  {
    formula: "y ~ I(fare/km) + I(tip/km) + I((fare+tip)/km) | city",
    rows: sample("city,fare,tip,km", (n) => ["ABC"[n % 3], 5 + (n % 37), n % 7, root(n)]),
    redundant: ["I((fare + tip)/km)"],
  },
  {
    formula: "y ~ city * (a+b+c+d+e+f+g+h+i)",
    rows: sample("city,a,b,c,d,e,f,g,h,i", (n) => [
      `c${twoDigits(n < 5 ? 0 : 1 + (n % 19))}`,
      ...count(9).map((k) => Number(BigInt(n + 100) ** BigInt(k + 2) % 5501n) / 100),
    ]),
    redundant: [..."efghi"].map((field) => `city[c19]:${field}`),
  },
  {
    formula: "y ~ zone * price",
    rows: sample("zone,price", (n) => [`z${twoDigits(n === 0 ? 0 : 1 + (n % 99))}`, root(n)]),
    redundant: ["zone[z99]:price"],
  },
  {
    formula: "y ~ zone + lat",
    rows: sample("zone,lat", (n) => [`z${n % 190}`, root(n % 190)]),
    redundant: ["lat"],
  },
];

// This runs in the page. A freeze is the longest time between two of its own timers.
async function check({ formula, rows }, maxSeconds) {
  const all = (selector) => [...document.querySelectorAll(selector)];
  const pause = () => new Promise((resume) => setTimeout(resume, 20));
  const enter = (field, text) => {
    field.value = text;
    field.dispatchEvent(new Event("input", { bubbles: true }));
  };

  while (all(".outcome").length === 0) await pause();
  const [formulaField, rowsField] = all("textarea");
  enter(formulaField, "y ~ 1");
  enter(rowsField, rows);
  await pause();

  const seconds = () => performance.now() / 1000;
  const start = seconds();
  let wait = 0, freeze = 0;
  enter(formulaField, formula);
  do {
    await pause();
    freeze = Math.max(freeze, seconds() - start - wait);
    wait = seconds() - start;
  } while (all(".outcome")[0].textContent.startsWith("Checking") && wait < maxSeconds);
  return { wait, freeze, redundant: all(".coefficient.redundant h3").map((h) => h.textContent) };
}

const server = http.createServer((request, response) => {
  const file = path.join(process.env.SITE, request.url === "/" ? "index.html" : request.url);
  if (!fs.existsSync(file)) return response.writeHead(404).end();
  response.setHeader("content-type", file.endsWith(".js") ? "text/javascript" : "text/html");
  response.end(fs.readFileSync(file));
});
await new Promise((resume) => server.listen(0, "127.0.0.1", resume));

// Chromium takes commands on file 3 and answers on file 4, each ended by a zero byte. Its sandbox
// won't start as root, and it only opens this page.
const profile = fs.mkdtempSync(path.join(os.tmpdir(), "speed-"));
const browser = spawn(
  process.env.CHROME_PATH ?? "chromium",
  ["--headless", "--no-sandbox", "--remote-debugging-pipe", `--user-data-dir=${profile}`],
  { stdio: ["ignore", "ignore", "ignore", "pipe", "pipe"], timeout: 120_000 },
);
const exited = new Promise((resume) => browser.on("exit", resume));
const waiting = new Map();
let unread = "", lastId = 0;
browser.stdio[4].setEncoding("utf8").on("data", (text) => {
  const messages = (unread + text).split("\0");
  unread = messages.pop();
  for (const message of messages.map((json) => JSON.parse(json))) {
    waiting.get(message.id ?? message.method)?.(message.result);
  }
});

const heard = (key) =>
  Promise.race([
    new Promise((resume) => waiting.set(key, resume)),
    exited.then(() => assert.fail("Chromium stopped")),
  ]);

function send(method, params, sessionId) {
  browser.stdio[3].write(`${JSON.stringify({ id: ++lastId, method, params, sessionId })}\0`);
  return heard(lastId);
}

async function inNewTab(expression) {
  const { targetId } = await send("Target.createTarget", { url: "about:blank" });
  const { sessionId } = await send("Target.attachToTarget", { targetId, flatten: true });
  await send("Page.enable", {}, sessionId);
  const url = `http://127.0.0.1:${server.address().port}/`;
  await Promise.all([heard("Page.loadEventFired"), send("Page.navigate", { url }, sessionId)]);
  const options = { expression, awaitPromise: true, returnByValue: true };
  const { result, exceptionDetails } = await send("Runtime.evaluate", options, sessionId);
  assert.equal(exceptionDetails, undefined);
  await send("Target.closeTarget", { targetId });
  return result.value;
}

try {
  for (const model of cases) {
    const call = `(${check})(${JSON.stringify(model)}, ${maxWaitSeconds})`;
    const { wait, freeze, redundant } = await inNewTab(call);
    console.log(`${model.formula}: ${wait.toFixed(1)} s, frozen for ${freeze.toFixed(1)} s`);
    assert.ok(freeze < maxFreezeSeconds, "the page froze");
    assert.ok(wait < maxWaitSeconds, "the check took too long");
    assert.deepEqual(redundant, model.redundant);
  }
} finally {
  browser.kill();
  await exited;
  server.close();
  server.closeAllConnections();
  fs.rmSync(profile, { recursive: true, force: true, maxRetries: 5 });
}
