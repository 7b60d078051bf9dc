#!/usr/bin/env node
// With the standard font, a turn and a solo fit every window that README.md promises. The sizes come
// from the built style sheets, so a new layout is tried at its tightest without being listed here.
// Whether the cards and buttons suit a finger is left to site/src/layout.tests.
import assert from "node:assert/strict";
import { describe, test } from "node:test";
import { faultsIn, tightestWindows } from "./support/layout.mjs";
import { solos, turns, withScenes } from "./support/scenes.mjs";

describe("every turn and solo fits without scrolling", { concurrency: true, timeout: 300_000 }, () => {
  for (const hasTouch of [true, false]) {
    test(hasTouch ? "on a touch screen" : "with a mouse", () => withScenes({ hasTouch }, async tab => {
      assert.deepEqual(await faultsIn(tab, { ...turns, ...solos }, await tightestWindows(tab)), []);
    }));
  }
});
