#!/usr/bin/env node
// Plays and builds in the built page, in a Chromium that can't start a worker, or that blocks
// storage. A page test can't take either away.
import assert from "node:assert/strict";
import { spawn, spawnSync } from "node:child_process";
import { once } from "node:events";
import { existsSync, mkdtempSync, readFileSync, rmSync, writeFileSync } from "node:fs";
import { createServer } from "node:http";
import { tmpdir } from "node:os";
import { extname, join } from "node:path";
import { setTimeout as sleep } from "node:timers/promises";

// Each script runs before the page's own.
const limits = [
  { name: "no Worker", script: "delete window.Worker" },
  { name: "a Worker that throws", script: "window.Worker = function () { throw Error('no') }" },
  { name: "a worker's script that's missing", script: "", refusesWorkers: true },
  {
    name: "blocked storage",
    script: "Object.defineProperty(window, 'localStorage', { get() { throw Error('no') } })",
  },
];

// It has about 31,000 positions within twelve rolls.
const busiest = "own-rainy-o4ooooxx-o4ooo13o-ooooxxoo-oox2ooo2-ooxoo4oo-osxo2c4x-ooo2o3ox-oooxoo2x";

// Rain sets the judge to work, and a moment later a stall goes on A1.
const editWhileJudging = `(async () => {
  const find = (selector) => document.querySelector(selector);
  const pause = () => new Promise((resolve) => setTimeout(resolve, 10));
  find(".edits [aria-pressed]").click();
  await pause();
  await pause();
  const speech = find(".speech").textContent;
  find("#square-0-0").click();
  await pause();
  return speech + " " + find("#square-0-0").ariaLabel;
})()`;

const types = { ".html": "text/html", ".js": "text/javascript", ".css": "text/css" };
let refusesWorkers = false;
let refusals = 0;

const server = createServer((request, response) => {
  const path = new URL(request.url, "http://site").pathname;
  const file = join(process.env.SITE, path === "/" ? "index.html" : path);
  const isRefused = refusesWorkers && request.headers["sec-fetch-dest"] === "worker";
  if (isRefused) refusals += 1;
  if (isRefused || !existsSync(file)) return response.writeHead(404).end();
  response.writeHead(200, { "content-type": types[extname(file)] ?? "application/octet-stream" });
  response.end(readFileSync(file));
});

const program = [process.env.CHROME, process.env.CHROME_PATH, "chromium", "google-chrome"].find(
  (name) => name && spawnSync(name, ["--version"]).status === 0,
);

if (!program) {
  writeFileSync(process.env.SKIP_FILE, "it needs Chromium");
  process.exit(0);
}

const profile = mkdtempSync(join(tmpdir(), "cheese-"));
const flags = ["--headless", "--remote-debugging-pipe", `--user-data-dir=${profile}`];

// Chromium's own sandbox won't start for root.
if (process.getuid?.() === 0) flags.push("--no-sandbox");
const chromium = spawn(program, flags, {
  stdio: ["ignore", "ignore", "ignore", "pipe", "pipe"],
  timeout: 180_000,
});

// The DevTools protocol, over the pipe, is JSON messages that each end with a zero byte.
const waiting = new Map();
let unread = "";
chromium.stdio[4].setEncoding("utf8").on("data", (chunk) => {
  const messages = (unread + chunk).split("\0");
  unread = messages.pop();
  for (const reply of messages.map((text) => JSON.parse(text))) waiting.get(reply.id)?.(reply);
});

function send(method, params = {}, sessionId = undefined) {
  const id = waiting.size + 1;
  chromium.stdio[3].write(JSON.stringify({ id, method, params, sessionId }) + "\0");
  return new Promise((resolve) => waiting.set(id, (reply) => resolve(reply.result)));
}

async function play(limit) {
  refusesWorkers = limit.refusesWorkers;
  const { browserContextId } = await send("Target.createBrowserContext");
  const { targetId } = await send("Target.createTarget", { url: "about:blank", browserContextId });
  const { sessionId } = await send("Target.attachToTarget", { targetId, flatten: true });
  const tell = (method, params) => send(method, params, sessionId);

  async function press(key) {
    for (const type of ["keyDown", "keyUp"]) await tell("Input.dispatchKeyEvent", { type, key });
  }

  async function expectText(selector, expected) {
    const expression = `document.querySelector(${JSON.stringify(selector)})?.textContent`;
    const read = async () => (await tell("Runtime.evaluate", { expression }))?.result.value;
    const deadline = Date.now() + 30_000;
    while ((await read()) !== expected && Date.now() < deadline) await sleep(50);
    assert.equal(await read(), expected, `with ${limit.name}, ${selector} should say: ${expected}`);
  }

  await tell("Page.enable");
  await tell("Page.addScriptToEvaluateOnNewDocument", { source: limit.script });
  const site = `http://127.0.0.1:${server.address().port}`;
  await tell("Page.navigate", { url: `${site}/?market=curd` });
  await expectText(".tally div:last-child dd", "3");
  await press("h");
  await expectText(".speech", "Between ourselves: roll right. It's 3 rolls from here.");
  for (const key of ["ArrowRight", "ArrowUp", "ArrowLeft"]) await press(key);
  await expectText(".verdict h3", "Bronze rosette");

  // An edit that waited for the judge would only be made once he had given his verdict.
  await tell("Page.navigate", { url: `${site}/?build=${busiest.replace("rainy", "dry")}` });
  await expectText("hgroup p", "8 by 8, dry");
  const seen = await tell("Runtime.evaluate", { expression: editWhileJudging, awaitPromise: true });
  assert.equal(seen.result.value, "Let me see… A1, stall", `with ${limit.name}, an edit waited`);
  await press("z");
  await press("s");
  await expectText(".speech", "It passes, with a par of 9. I've marked 18 squares that would pass.");

  await tell("Page.navigate", { url: `${site}/?market=own-dry-o3xoo-xooox-oooso-c4ooo-ooooo` });
  await expectText(".speech", "There's no way to my scale within twelve rolls.");
  await send("Target.disposeBrowserContext", { browserContextId });
}

await once(server.listen(0, "127.0.0.1"), "listening");
const closed = once(chromium, "close");
server.unref();
try {
  for (const limit of limits) await play(limit);
  assert.ok(refusals > 0, "no worker's script was asked for, so none was refused");
} finally {
  send("Browser.close");
  await closed;
  rmSync(profile, { recursive: true, force: true, maxRetries: 5 });
}
