#!/usr/bin/env node
// Words and icons can be read, in the page's own colors and in a contrast theme.
import assert from "node:assert/strict";
import { describe, test } from "node:test";
import { marksIn, unreadable } from "./support/contrast.mjs";
import { against, deal16, through } from "./support/evenings.mjs";
import { continued, opened, others, solos, turns, withScenes } from "./support/scenes.mjs";

const timeout = 300_000;

for (const contrastTheme of ["light", "dark"]) {
  test(`the shape, its costs and Sound can be read in a ${contrastTheme} contrast theme`, { timeout }, () => withScenes({ contrastTheme }, async tab => {
    const textsOf = (marks, place) => marks.filter(it => it.text && it.place.includes(place)).map(it => it.text).join(" ");
    await tab.show(continued(against("fox", through(deal16, "87873"))));
    const before = await marksIn(tab);
    assert.equal(await tab.inGame(() => all("[aria-label=Sound]")[0].ariaPressed), "true");
    assert.deepEqual([textsOf(before, ".label"), textsOf(before, ".jump")], ["fall rise fall fall any", "1 1 1 4"]);

    await tab.inGame(() => press("Hint"));
    const after = await marksIn(tab);
    assert.equal(textsOf(after, ".jump"), "1 1 1 4 1 3 2 3 0");
    assert.deepEqual(unreadable([...before, ...after]), []);
  }));
}

test("Dismiss can be read, and clears the warning of a failed save", { timeout }, () => withScenes({}, async tab => {
  await tab.show({ ...continued(against("fox", opened), "5,", "1,", "2,", "1,", "Dance"), isFull: true }, [360, 640]);
  const marks = await marksIn(tab);
  assert.deepEqual(marks.map(it => it.text), ["Your changes couldn't be saved on this device.", "Dismiss"]);
  assert.deepEqual(unreadable(marks), []);
  await tab.click("Dismiss");
  await tab.inGame(() => until(() => !document.body.innerText.includes("couldn't be saved")));
}));

const scenes = {
  ...turns,
  ...solos,
  ...others,
  "an opening": continued(against("hummingbird", opened), "Bow out", "Next"),
  "a slip": continued(against("hummingbird", opened), "1,", "9,"),
  "sound off": continued(against("fox", opened), "Sound"),
};

// Lets a solo lay its second card, and then keeps it from going on between two pictures.
async function stopTime() {
  const later = setTimeout;
  if (all(".verdict").length === 0) return;
  await until(() => all(".node").length > 1);
  window.setTimeout = () => 0;
  await new Promise(resolve => later(resolve, 1000));
}

describe("every screen can be read", { concurrency: true, timeout }, () => {
  for (const contrastTheme of [undefined, "light", "dark"]) {
    test(contrastTheme ? `in a ${contrastTheme} contrast theme` : "in the page's own colors", () => withScenes({ contrastTheme }, async tab => {
      const marks = [];
      for (const scene of Object.values(scenes)) {
        await tab.show(scene, [1000, 800]);
        await tab.inGame(stopTime);
        marks.push(...(await marksIn(tab)));
      }

      // Sound goes on and then off, under the pointer.
      for (const _ of ["on", "off"]) {
        await tab.click("Sound");
        marks.push(...(await marksIn(tab)));
      }

      assert.deepEqual(unreadable(marks), []);
    }));
  }
});
