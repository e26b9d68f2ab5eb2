#!/usr/bin/env node
// Goes Back and Forward in a real Chromium, which keeps a page that's left, vars and all, and
// shows it again. A page test's browser loads it afresh.
import assert from "node:assert/strict";
import { setTimeout as sleep } from "node:timers/promises";
import { eventually, runInChromium } from "./support/chromium.mjs";

const [up, down, left, right] = ["ArrowUp", "ArrowDown", "ArrowLeft", "ArrowRight"];

const waitForMarket = (tab) =>
  eventually(() => tab.evaluate(`document.querySelector(".board") !== null`), true, "no market");

async function load(tab, query) {
  await tab.load(query);
  await waitForMarket(tab);
}

// Takes a step to another entry in the tab's history.
async function travel(tab, step) {
  const entry = () => tab.evaluate("navigation.currentEntry.key");
  const from = await entry();
  await tab.evaluate(step);
  await eventually(async () => ![from, undefined].includes(await entry()), true, step);
  await tab.evaluate("new Promise(requestAnimationFrame)");
  await waitForMarket(tab);
}

const back = (tab) => travel(tab, "history.back()");
const forward = (tab) => travel(tab, "history.forward()");
const clickLink = (tab, town) => travel(tab, `document.querySelector("[href$=${town}]").click()`);

async function takeHint(tab) {
  await tab.press("h");
  await eventually(async () => (await tab.text(".speech")) !== "Let me see…", true, "no advice");
}

// Such as "Little Curd, 2 rolls, E3, hint".
async function standing(tab) {
  const picture = await tab.evaluate(`document.querySelector(".board").ariaLabel`);
  const parts = [
    await tab.text("h2"),
    `${await tab.text(".tally dd")} rolls`,
    picture.match(/Cheese: (\w+)/)[1],
  ];

  if (await tab.text(".helped")) parts.push("hint");
  return parts.join(", ");
}

const expectGame = async (tab, expected) => assert.equal(await standing(tab), expected);
const expectWin = (tab, title) => eventually(() => tab.text(".win-panel h3"), `${title} rosette`);

async function expectRosettes(tab, best) {
  const saved = await tab.evaluate(`localStorage["runaway-cheese.rosettes"]`);
  assert.deepEqual(JSON.parse(saved), { best });
}

async function backKeepsRollsAndHint(openTab) {
  const tab = await openTab();
  await load(tab, "?market=curd");
  await tab.press(right);
  await tab.evaluate("window.isFirstPage = true");
  await load(tab, "");
  await tab.press(up);
  await takeHint(tab);
  await back(tab);
  assert.ok(await tab.evaluate("window.isFirstPage"), "Chromium didn't keep the page that was left");
  await expectGame(tab, "Little Curd, 2 rolls, E3, hint");
  await tab.press(left);
  await expectWin(tab, "Bronze");
  await expectRosettes(tab, { curd: "bronze" });
}

async function undoFollowsTheKeptGameAndAWinStartsAfresh(openTab) {
  const tab = await openTab();
  await load(tab, "?market=whey");
  await tab.press(down);
  await load(tab, "?market=curd");
  await clickLink(tab, "whey");
  await tab.press(right, up);
  await back(tab);
  await back(tab);
  await expectGame(tab, "Whey Cross, 3 rolls, D2");
  await tab.press("z");
  await expectGame(tab, "Whey Cross, 2 rolls, D3");
  await tab.press(up, left);
  await expectWin(tab, "Gold");
  await load(tab, "?market=curd");
  await back(tab);
  await expectGame(tab, "Whey Cross, 0 rolls, A2");
  assert.equal(await tab.text(".win-panel"), undefined);
  assert.equal(await tab.text("a:has(.ribbon.gold)"), "2");
  await expectRosettes(tab, { whey: "gold" });
}

async function forwardKeepsRolls(openTab) {
  const tab = await openTab();
  await load(tab, "?market=curd");
  await load(tab, "");
  await tab.press(right);
  await back(tab);
  await expectGame(tab, "Little Curd, 1 rolls, E4");
  await tab.press(up);
  await forward(tab);
  await expectGame(tab, "Little Curd, 2 rolls, E3");
}

async function switchingTabsMovesNoGame(openTab) {
  const first = await openTab();
  await load(first, "?market=whey");
  await first.press(down);
  const second = await openTab();
  await eventually(() => first.evaluate("document.hidden"), true);
  await load(second, "?market=whey");
  await second.press(right);

  // A phone freezes a page while another app is in use.
  for (const state of ["frozen", "active"]) await first.tell("Page.setWebLifecycleState", { state });
  await first.tell("Page.bringToFront");
  await expectGame(first, "Whey Cross, 1 rolls, A3");
  await first.reload();
  await waitForMarket(first);
  await expectGame(first, "Whey Cross, 2 rolls, D3");
}

async function aLateHintDoesNotOverwriteTheKeptGame(openTab) {
  const tab = await openTab();
  await load(tab, "?market=curd");
  await tab.press(right);

  // The judge only hears the question once the page has come back.
  await tab.evaluate(`Worker.prototype.postMessage = new Proxy(Worker.prototype.postMessage, {
    apply: (...call) => addEventListener("pageshow", () => Reflect.apply(...call), { once: true }),
  })`);

  await tab.press("h");
  assert.equal(await tab.text(".speech"), "Let me see…");
  await load(tab, "");
  await tab.press(up);
  await back(tab);
  await sleep(500);
  await expectGame(tab, "Little Curd, 2 rolls, E3");
  await tab.reload();
  await waitForMarket(tab);
  await expectGame(tab, "Little Curd, 2 rolls, E3");
}

async function theBuilderComesBackWithItsDraftAndNoUndo(openTab) {
  const tab = await openTab();
  const a1 = () => tab.evaluate(`document.querySelector("#square-0-0").ariaLabel`);
  await load(tab, "?build=own-dry-o3xoo-xooox-oosoo-c4ooo-ooooo");
  await tab.press("x", "Enter");
  assert.equal(await a1(), "A1, stall");
  await load(tab, "?market=curd");
  await back(tab);
  await tab.press("z");
  assert.equal(await a1(), "A1, stall");
}

// All that a player can tell of a game and their rosettes.
const seen = (tab) =>
  tab.evaluate(`[...document.querySelectorAll("main :is(.board, section, button, a)")]
    .map((part) => [part.ariaLabel ?? part.textContent, part.ariaDisabled].join(" "))`);

const solutions = { curd: [right, up, left], whey: [down, right, up, left] };

// Wanders at random. After each Back or Forward, the tab has to show what another tab does when it
// loads the same address.
const wander = (seed) => async (openTab) => {
  let state = seed;
  function oneOf(choices) {
    state = (state * 48271) % 2147483647;
    return choices[(state >> 8) % choices.length];
  }

  const other = await openTab();
  const tab = await openTab();
  const town = () => oneOf(Object.keys(solutions));
  const address = () => tab.evaluate("location.search");

  async function play(player) {
    const here = await player.evaluate(`new URLSearchParams(location.search).get("market")`);
    const way = solutions[here] ?? [];
    await player.press(...oneOf([[up], [down], [right, down], ["z"], ["r"], ["r", ...way]]));

    // The wanderer's hint may still be on its way when the page is left.
    if (oneOf([true, false, false])) await (player === tab ? tab.press("h") : takeHint(other));
  }

  async function inOtherTab(query, use) {
    await other.tell("Page.bringToFront");
    await load(other, query);
    await use();
    await tab.tell("Page.bringToFront");
  }

  async function goAndCompare(go, canGo) {
    if (!(await tab.evaluate(canGo))) return;
    await go(tab);
    await inOtherTab(await address(), async () => {
      const differences = async () => {
        const [shown, fresh] = [await seen(tab), await seen(other)];
        return shown.filter((part, at) => part !== fresh[at]);
      };

      await eventually(differences, [], `with seed ${seed}, after ${taken.join(", ")}`);
    });
  }

  const moves = {
    load: () => load(tab, oneOf(["", `?market=${town()}`])),
    link: async () => {
      const to = town();
      if ((await address()) !== `?market=${to}`) await clickLink(tab, to);
    },
    sameMarket: () => travel(tab, `location.hash = ${taken.length}`),
    otherTab: () => inOtherTab(`?market=${town()}`, () => play(other)),
    back: () => goAndCompare(back, "navigation.canGoBack"),
    forward: () => goAndCompare(forward, "navigation.canGoForward"),
  };

  const taken = [];
  await load(tab, "");
  while (taken.length < 25) {
    await play(tab);
    taken.push(oneOf([...Object.keys(moves), "load", "back", "back"]));
    await moves[taken.at(-1)]();
  }
};

await runInChromium([
  backKeepsRollsAndHint,
  undoFollowsTheKeptGameAndAWinStartsAfresh,
  forwardKeepsRolls,
  switchingTabsMovesNoGame,
  aLateHintDoesNotOverwriteTheKeptGame,
  theBuilderComesBackWithItsDraftAndNoUndo,
  ...[1001, 2002, 3003, 4004].map(wander),
]);
