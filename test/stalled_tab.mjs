#!/usr/bin/env node
// A stalled tab goes on reading its own old copy of storage, which only a real browser shows.
import assert from "node:assert/strict";
import { after, describe, test } from "node:test";
import { setTimeout as sleep } from "node:timers/promises";
import { inNewBrowser, quit, until } from "./support/chromium.mjs";

const firstTrade = ["Add peanut", "Offer 1", "Set it in the mosaic"];
const firstErrand = [...firstTrade, "Watch where she goes"];
const legs = { out: "Off she goes", back: "Here she comes" };

const shown = (tab) => tab.text(".date, .story h2, .plaque h2, .progress");

function awaitText(tab, selector, text) {
  return until(text, async () => (await tab.text(selector)) === text);
}

const awaitDoorKey = (tab) => awaitText(tab, ".story h2", "Mrs. Okafor’s gold door key");

// Pays a peanut, sets or gives back what it bought, and carries on until she's off again.
async function playVisit(tab) {
  await tab.click("Add peanut", "Offer 1");
  await until("her to set off", async () => {
    if ((await tab.text(".story h2")) === legs.out) return true;
    await tab.evaluate(`document.querySelector("#main-choice").click()`);
  });
  await awaitText(tab, "#main-choice", "Put out some food");
}

// Wakes the tab, gives it time for a whole flight, and checks each open tab, also after a reload.
async function wakeAndExpect(stalled, others, expected) {
  stalled.wake();
  await sleep(3000);
  for (const tab of [stalled, ...others]) {
    await until(expected, async () => (await shown(tab)) === expected).catch(() => {});
    assert.equal(await shown(tab), expected);
    await tab.load();
    assert.equal(await shown(tab), expected);
  }
}

// Each of these leaves a tab about to save, and gives the input that will pile up while it's stalled.
const aboutToSave = {
  "her pick-up": { flight: firstErrand, heading: legs.out },
  "her landing": { flight: firstErrand, heading: legs.back },
  "three keys": { buttons: ["Add peanut"], keys: "nnn" },
  "a click beside the window": { click: "Wave her off" },
  "a click on the shelf": {
    buttons: ["Add peanut", "Offer 1"],
    heading: "It’s a deal",
    click: "Blue tile: Set it in the mosaic",
  },
  "a new mosaic": { buttons: ["New mosaic"], click: "Make the sailboat" },
};

async function stallBeforeSaving(tab, situation) {
  const { buttons = [], flight = [], heading = "A blue tile on your sill", keys = "", click } = situation;
  await tab.click(...buttons);
  const point = click && (await tab.middleOf(click));
  await tab.stall(heading, ...flight);
  for (const key of keys) tab.queueKey(key);
  if (point) tab.queueClick(point);

  // By then any timer is overdue, and is ahead of the other tab's news.
  await sleep(1500);
}

after(quit);

describe("a tab that stalls", { concurrency: 6 }, () => {
  for (const [leg, heading] of Object.entries(legs)) {
    test(`on her way ${leg} catches up with day 3`, () =>
      inNewBrowser(async (openTab) => {
        const [first, second] = [await openTab(), await openTab()];
        await first.stall(heading, ...firstErrand);
        await awaitDoorKey(second);
        for (let visit = 0; visit < 6; visit++) await playVisit(second);

        await wakeAndExpect(first, [second], "Day 3, midday | A white crayon | The poppy | 3 of 12 pieces");
        await first.click("Past trades");
        assert.match(await first.text("tbody tr:has(.name)"), /^7\s/);
      }));

    test(`on her way ${leg} catches up with a new mosaic`, () =>
      inNewBrowser(async (openTab) => {
        const [first, second] = [await openTab(), await openTab()];
        await first.stall(heading, ...firstErrand);
        await awaitDoorKey(second);
        await second.click("New mosaic", "Make the dragonfly");

        const fresh = "Day 1, morning | A blue tile on your sill | The dragonfly | 0 of 12 pieces";
        await wakeAndExpect(first, [second], fresh);
        await first.click("Past trades");
        assert.match(await first.text(".notebook"), /You haven’t traded with her yet/);
      }));
  }

  // With the other tab closed, nothing is left that could put its game back.
  for (const [name, situation] of Object.entries(aboutToSave)) {
    for (const other of ["open", "closed"]) {
      test(`before ${name} keeps the game of a tab that's ${other}`, () =>
        inNewBrowser(async (openTab) => {
          const first = await openTab();
          await stallBeforeSaving(first, situation);
          const second = await openTab();
          await second.click("New mosaic", "Make the dragonfly");
          await awaitText(second, ".plaque h2", "The dragonfly");
          if (other === "open") await second.click(...firstTrade);
          await awaitText(second, ".progress", `${other === "open" ? 1 : 0} of 12 pieces`);

          const expected = await shown(second);
          if (other === "closed") await second.close();
          await wakeAndExpect(first, other === "open" ? [second] : [], expected);
        }));
    }
  }

  test("and then runs slowly still hears the news before it saves", () =>
    inNewBrowser(async (openTab) => {
      const first = await openTab();
      await first.slowDown();
      await stallBeforeSaving(first, aboutToSave["a new mosaic"]);
      const second = await openTab();
      await second.click("New mosaic", "Make the dragonfly");
      await awaitText(second, ".plaque h2", "The dragonfly");
      await wakeAndExpect(first, [second], await shown(second));
    }));

  for (const [name, expected] of Object.entries({
    "her pick-up": "Day 1, midday | Mrs. Okafor’s gold door key | The poppy | 1 of 12 pieces",
    "a click beside the window": "Day 1, morning | No deal | The poppy | 0 of 12 pieces",
    "a new mosaic": "Day 1, morning | A blue tile on your sill | The sailboat | 0 of 12 pieces",
  })) {
    test(`before ${name} goes ahead with it, if it has missed nothing`, () =>
      inNewBrowser(async (openTab) => {
        const tab = await openTab();
        await stallBeforeSaving(tab, aboutToSave[name]);
        await wakeAndExpect(tab, [], expected);
      }));
  }
});
