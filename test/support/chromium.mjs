// Serves the built page, and drives it in a real Chromium.
import assert from "node:assert/strict";
import { spawn, spawnSync } from "node:child_process";
import { once } from "node:events";
import { existsSync, mkdtempSync, readFileSync, rmSync, writeFileSync } from "node:fs";
import { createServer } from "node:http";
import { tmpdir } from "node:os";
import { extname, join } from "node:path";
import { setTimeout as sleep } from "node:timers/promises";
import { isDeepStrictEqual } from "node:util";

const types = { ".html": "text/html", ".js": "text/javascript", ".css": "text/css" };

// The site is served in a folder, since it has to work in any.
const folder = "/cheese/";

// The server answers 404 to any request for which `refuses` is true.
function serve(refuses) {
  return createServer((request, response) => {
    const path = new URL(request.url, "http://site").pathname;
    const file = join(process.env.SITE, path.slice(folder.length) || "index.html");
    const isFound = path.startsWith(folder) && existsSync(file);
    if (refuses(request) || !isFound) return response.writeHead(404).end();
    response.writeHead(200, { "content-type": types[extname(file)] ?? "application/octet-stream" });
    response.end(readFileSync(file));
  });
}

// The DevTools protocol, over the pipe, is JSON messages that each end with a zero byte.
function connect(chromium) {
  const waiting = new Map();
  let unread = "";
  chromium.stdio[4].setEncoding("utf8").on("data", (chunk) => {
    const messages = (unread + chunk).split("\0");
    unread = messages.pop();
    for (const reply of messages.map((text) => JSON.parse(text))) waiting.get(reply.id)?.(reply);
  });

  return function send(method, params = {}, sessionId = undefined) {
    const id = waiting.size + 1;
    chromium.stdio[3].write(JSON.stringify({ id, method, params, sessionId }) + "\0");
    return new Promise((resolve) => waiting.set(id, (reply) => resolve(reply.result)));
  };
}

// Waits until `read` gives what's expected, and fails if it doesn't in time.
export async function eventually(read, expected, message) {
  const deadline = Date.now() + 30_000;
  while (!isDeepStrictEqual(await read(), expected) && Date.now() < deadline) await sleep(20);
  assert.deepEqual(await read(), expected, message);
}

async function openTab(send, browserContextId, site) {
  const { targetId } = await send("Target.createTarget", { url: "about:blank", browserContextId });
  const { sessionId } = await send("Target.attachToTarget", { targetId, flatten: true });
  const tell = (method, params) => send(method, params, sessionId);
  await tell("Page.enable");

  async function evaluate(expression) {
    const options = { expression, awaitPromise: true, returnByValue: true };
    return (await tell("Runtime.evaluate", options))?.result.value;
  }

  return {
    tell,
    evaluate,
    text: (selector) => evaluate(`document.querySelector(${JSON.stringify(selector)})?.textContent`),

    // This is as from the address bar.
    load: (query) => tell("Page.navigate", { url: site + query, transitionType: "typed" }),

    async reload() {
      const loadedAt = () => evaluate("performance.timeOrigin");
      const before = await loadedAt();
      await tell("Page.reload");
      await eventually(async () => (await loadedAt()) > before, true, "it didn't reload");
    },

    // The script runs before each page's own.
    prepare: (source) => tell("Page.addScriptToEvaluateOnNewDocument", { source }),

    async press(...keys) {
      for (const key of keys) {
        for (const type of ["keyDown", "keyUp"]) await tell("Input.dispatchKeyEvent", { type, key });
      }
    },
  };
}

// Runs each scenario in a browser with nothing saved, and passes it a function that opens a tab.
export async function runInChromium(scenarios, { refuses = () => false } = {}) {
  const program = [process.env.CHROME, process.env.CHROME_PATH, "chromium", "google-chrome"].find(
    (name) => name && spawnSync(name, ["--version"]).status === 0,
  );

  if (!program) {
    writeFileSync(process.env.SKIP_FILE, "it needs Chromium");
    process.exit(0);
  }

  const server = serve(refuses);
  await once(server.listen(0, "127.0.0.1"), "listening");
  server.unref();
  const site = `http://127.0.0.1:${server.address().port}${folder}`;

  const profile = mkdtempSync(join(tmpdir(), "cheese-"));
  const flags = ["--headless", "--remote-debugging-pipe", `--user-data-dir=${profile}`];

  // Chromium's own sandbox won't start for root.
  if (process.getuid?.() === 0) flags.push("--no-sandbox");
  const chromium = spawn(program, flags, {
    stdio: ["ignore", "ignore", "ignore", "pipe", "pipe"],
    timeout: 180_000,
  });

  const send = connect(chromium);
  const closed = once(chromium, "close");
  try {
    for (const scenario of scenarios) {
      const { browserContextId } = await send("Target.createBrowserContext");
      await scenario(() => openTab(send, browserContextId, site));
      await send("Target.disposeBrowserContext", { browserContextId });
    }
  } finally {
    send("Browser.close");
    await closed;
    rmSync(profile, { recursive: true, force: true, maxRetries: 5 });
  }
}
