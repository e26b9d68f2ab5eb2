#!/usr/bin/env node
// Copies links in a real Chromium, where the address bar falls behind a long run of changes. In a
// page test it never does.
import assert from "node:assert/strict";
import { setTimeout as sleep } from "node:timers/promises";
import { eventually, runInChromium } from "./support/chromium.mjs";

const draft = "?build=own-dry-1ooxo-cosoo-o2oox-xoooo-oo3oo";

// Opens the builder with the focus on B1, and gives its whole address.
async function openBuilder(tab) {
  await tab.prepare("navigator.clipboard.writeText = async (text) => { window.copied = text }");
  await tab.load(draft);
  await eventually(() => tab.evaluate("document.activeElement.id"), "square-0-0");
  await tab.press("ArrowRight");
  return tab.evaluate("location.href");
}

async function copyLink(tab) {
  await tab.evaluate(`document.querySelector("[aria-label^='Copy a link']").click()`);
  return tab.evaluate("window.copied");
}

async function afterALongRunOfUndo(openTab) {
  const tab = await openTab();
  const opened = await openBuilder(tab);
  for (let edit = 0; edit < 53; edit++) await tab.press("1234x"[edit % 5], "Enter");
  await sleep(11_000);
  for (let edit = 0; edit < 53; edit++) {
    await sleep(33);
    await tab.tell("Input.dispatchKeyEvent", { type: "keyDown", key: "z", autoRepeat: edit > 0 });
  }

  assert.equal(await copyLink(tab), opened);
  await sleep(1000);
  assert.equal(await tab.evaluate("location.href"), opened);
}

await runInChromium([afterALongRunOfUndo]);
