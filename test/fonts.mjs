#!/usr/bin/env node
// With a larger font in the browser's settings, the page may scroll up and down, but everything in
// it is whole and within reach. A page test can't change that setting.
import assert from "node:assert/strict";
import { describe, test } from "node:test";
import { faultsIn, tightestWindows } from "./support/layout.mjs";
import { others, solos, turns, withScenes } from "./support/scenes.mjs";

const timeout = 300_000;
const firstTurn = turns["a first turn"];

for (const [fontSize, width, height] of [[24, 1280, 720], [20, 1100, 800], [24, 360, 640]]) {
  test(`Hint can be clicked with a font of ${fontSize} at ${width} by ${height}`, { timeout }, () => withScenes({ fontSize }, async tab => {
    assert.deepEqual(await faultsIn(tab, { firstTurn }, [[width, height]], { mayScroll: true }), []);
    await tab.click("Hint");
    await tab.inGame(() => shows("Your cheapest answer is 5, 1, 2, 1, for 6 stamina."));
  }));
}

describe("every screen is whole in every window", { concurrency: true, timeout }, () => {
  for (const setting of [{ fontSize: 24, hasTouch: true }, { fontSize: 20, hasTouch: false }]) {
    test(`with a font of ${setting.fontSize}`, () => withScenes(setting, async tab => {
      const scenes = { ...turns, ...solos, ...others };
      assert.deepEqual(await faultsIn(tab, scenes, await tightestWindows(tab), { mayScroll: true }), []);
    }));
  }
});
