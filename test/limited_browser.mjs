#!/usr/bin/env node
// Plays and builds in the built page, in a Chromium that can't start a worker, or that blocks
// storage. A page test can't take either away.
import assert from "node:assert/strict";
import { eventually, runInChromium } from "./support/chromium.mjs";

const blockStorage = "Object.defineProperty(window, 'localStorage', { get() { throw Error('no') } })";

// Each script runs before the page's own.
const limits = [
  { name: "no Worker", script: "delete window.Worker" },
  { name: "a Worker that throws", script: "window.Worker = function () { throw Error('no') }" },
  { name: "a worker's script that's missing", script: "", refusesWorkers: true },
  { name: "blocked storage", script: blockStorage },
];

// It has about 31,000 positions within twelve rolls.
const busiest = "own-rainy-o4ooooxx-o4ooo13o-ooooxxoo-oox2ooo2-ooxoo4oo-osxo2c4x-ooo2o3ox-oooxoo2x";

// Rain sets the judge to work, and a moment later a stall goes on A1.
const editWhileJudging = `(async () => {
  const find = (selector) => document.querySelector(selector);
  const pause = () => new Promise((resolve) => setTimeout(resolve, 10));
  find(".edits [aria-pressed]").click();
  await pause();
  await pause();
  const speech = find(".speech").textContent;
  find("#square-0-0").click();
  await pause();
  return speech + " " + find("#square-0-0").ariaLabel;
})()`;

let refusesWorkers = false;
let refusals = 0;

function refuses(request) {
  const isRefused = refusesWorkers && request.headers["sec-fetch-dest"] === "worker";
  if (isRefused) refusals += 1;
  return isRefused;
}

async function play(limit, tab) {
  function expectText(selector, expected) {
    const message = `with ${limit.name}, ${selector} should say: ${expected}`;
    return eventually(() => tab.text(selector), expected, message);
  }

  refusesWorkers = limit.refusesWorkers;
  await tab.prepare(limit.script);
  await tab.load("?market=curd");
  await expectText(".tally div:last-child dd", "3");
  await tab.press("h");
  await expectText(".speech", "Between ourselves: roll right. It's 3 rolls from here.");
  await tab.press("ArrowRight", "ArrowUp", "ArrowLeft");
  await expectText(".win-panel h3", "Bronze rosette");

  // An edit that waited for the judge would only be made once he had given his ruling.
  await tab.load(`?build=${busiest.replace("rainy", "dry")}`);
  await expectText("hgroup p", "8 by 8, dry");
  const seen = await tab.evaluate(editWhileJudging);
  assert.equal(seen, "Let me see… A1, stall", `with ${limit.name}, an edit waited`);
  await tab.press("z", "s");
  await expectText(".speech", "It passes, with a par of 9. I've marked 18 squares that would pass.");

  await tab.load("?market=own-dry-o3xoo-xooox-oooso-c4ooo-ooooo");
  await expectText(".speech", "There's no way to my scale within twelve rolls.");
}

// The parts of a game that are off the screen, or have something else on their middle or a corner.
const hiddenParts = `[...document.querySelectorAll(".stage, .speech, .page button")].filter((part) => {
  const { x, y, width, height } = part.getBoundingClientRect();
  const spots = [[0.5, 0.5], [0.15, 0.15], [0.85, 0.15], [0.15, 0.85], [0.85, 0.85]];
  const tops = spots.map(([a, b]) => document.elementFromPoint(x + a * width, y + b * height));
  return y + height > innerHeight || tops.some((top) => !part.contains(top));
}).map((part) => part.ariaLabel ?? part.textContent)`;

const winOnAPhoneWithStorageBlocked = ([width, height]) => async (openTab) => {
  const tab = await openTab();
  const tellsOfASave = () => tab.evaluate(`document.body.innerText.includes("couldn't be saved")`);
  const screen = { width, height, deviceScaleFactor: 1, mobile: true };
  await tab.tell("Emulation.setDeviceMetricsOverride", screen);
  await tab.tell("Emulation.setTouchEmulationEnabled", { enabled: true });
  await tab.prepare(blockStorage);
  await tab.load("?market=curd");
  await eventually(() => tab.text(".tally div:last-child dd"), "3");
  await tab.press("ArrowRight", "ArrowUp", "ArrowLeft");
  await eventually(() => tab.text(".win-panel h3"), "Gold rosette");
  assert.deepEqual(await tab.evaluate(hiddenParts), []);
  assert.match(await tab.text(".speech"), /This rosette couldn't be saved/);
  await tab.evaluate(`document.querySelector(".win-panel .primary").click()`);
  await eventually(() => tab.text(".tally div:last-child dd"), "4");
  assert.deepEqual(await tab.evaluate(hiddenParts), []);
  assert.equal(await tellsOfASave(), false);
};

const scenarios = [
  ...limits.map((limit) => async (openTab) => play(limit, await openTab())),
  ...[[360, 640], [568, 320]].map(winOnAPhoneWithStorageBlocked),
];

await runInChromium(scenarios, { refuses });
assert.ok(refusals > 0, "no worker's script was asked for, so none was refused");
