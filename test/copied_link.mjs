#!/usr/bin/env node
// Copies links in a real Chromium, where the address bar falls behind a long run of changes, and
// where a copy can be refused. Neither happens in a page test.
import assert from "node:assert/strict";
import { setTimeout as sleep } from "node:timers/promises";
import { eventually, runInChromium } from "./support/chromium.mjs";

const draft = "?build=own-dry-1ooxo-cosoo-o2oox-xoooo-oo3oo";

// Opens the builder with the focus on B1, and gives its whole address.
async function openBuilder(tab) {
  await tab.prepare("navigator.clipboard.writeText = async (text) => { window.copied = text }");
  await tab.load(draft);
  await eventually(() => tab.evaluate("document.activeElement.id"), "square-0-0");
  await tab.press("ArrowRight");
  return tab.evaluate("location.href");
}

async function copyLink(tab) {
  await tab.evaluate(`document.querySelector("[aria-label^='Copy a link']").click()`);
  return tab.evaluate("window.copied");
}

async function afterALongRunOfUndo(openTab) {
  const tab = await openTab();
  const opened = await openBuilder(tab);
  for (let edit = 0; edit < 53; edit++) await tab.press("1234x"[edit % 5], "Enter");
  await sleep(11_000);
  for (let edit = 0; edit < 53; edit++) {
    await sleep(33);
    await tab.tell("Input.dispatchKeyEvent", { type: "keyDown", key: "z", autoRepeat: edit > 0 });
  }

  assert.equal(await copyLink(tab), opened);
  await sleep(1000);
  assert.equal(await tab.evaluate("location.href"), opened);
}

// The link that spells out the squares on the screen.
const linkOfScreen = `location.origin + location.pathname + "?build=own-dry-" +
  [...document.querySelectorAll("[role=row]")].map((row) => [...row.children].map((square) => {
    const things = ["empty", "stall", "cheese", "scale", "up or left", "up or right", "down or left"];
    return "oxcs123"[things.findIndex((thing) => square.ariaLabel.includes(thing))] ?? "4";
  }).join("")).join("-")`;

// The run is long enough for the address bar to fall behind.
const atEveryChange = (isClipboardSlow) => async (openTab) => {
  const tab = await openTab();
  await openBuilder(tab);
  await tab.evaluate(`navigator.clipboard.writeText = async (text) => {
    window.copied = text;
    if (${isClipboardSlow}) await new Promise((resolve) => setTimeout(resolve, 500));
  }`);

  for (let change = 0; change < 90; change++) {
    const step = ["ArrowRight", "ArrowDown", "ArrowLeft", "ArrowUp"][change % 4];
    await tab.press(...(change % 7 === 6 ? ["z"] : [step, "1234x"[change % 5], "Enter"]));
    assert.equal(await copyLink(tab), await tab.evaluate(linkOfScreen), `at change ${change}`);
  }

  await sleep(1000);
  assert.equal(await tab.evaluate("location.href"), await tab.evaluate(linkOfScreen));
};

async function whenRefused(openTab) {
  const tab = await openTab();
  await tab.prepare("navigator.clipboard.writeText = async () => { throw Error('no') }");
  await tab.load("?market=whey");
  await eventually(() => tab.text(".tally dd"), "0");
  await tab.press("ArrowDown");
  await copyLink(tab);
  const notice = "This browser wouldn't copy it. The link is in the address bar.";
  await eventually(async () => (await tab.text(".toasts"))?.includes(notice), true, "no notice");
  assert.equal(await tab.text(".tally dd"), "1");
  assert.match(await tab.evaluate(`document.querySelector(".board").ariaLabel`), /Cheese: A3/);
}

await runInChromium([afterALongRunOfUndo, atEveryChange(false), atEveryChange(true), whenRefused]);
