#!/usr/bin/env node
// Listens to the built page in Chromium, since a page test can't hear. It runs in real time.
import assert from "node:assert/strict";
import { test } from "node:test";
import { withTab } from "./support/chromium.mjs";
import { against, between, deal16, through } from "./support/evenings.mjs";

const firstTurn = against("fox", through(deal16, "435"));
const lunasTurn = between(["Sol", "Luna"], through(deal16, "435"));

// The player has won, with a solo of 18 cards.
const won = against("fox", deal16);

// Runs in the page before it loads. It saves an evening, and puts a meter in front of the speakers.
function prepare({ evening, isMuted }) {
  localStorage.evening = JSON.stringify(evening);
  localStorage.muted = isMuted;

  // `seconds` adds up the time for which anything sounds, and `pitches` has the loud ones in hertz.
  window.forget = () => (window.heard = { seconds: 0, pitches: [], notesStarted: 0 });
  forget();

  const start = OscillatorNode.prototype.start;
  OscillatorNode.prototype.start = function (...times) {
    heard.notesStarted += 1;
    start.apply(this, times);
  };

  window.AudioContext = class extends AudioContext {
    #meter = new AnalyserNode(this, { fftSize: 4096, smoothingTimeConstant: 0 });
    #readAt = 0;

    constructor(...options) {
      super(...options);
      this.#meter.connect(super.destination);
      setInterval(() => this.#read(), 20);
    }

    get destination() { return this.#meter; }

    // It goes by the audio's own clock, which stands still unless sound can come out.
    #read() {
      const passed = this.currentTime - this.#readAt;
      this.#readAt = this.currentTime;
      const samples = new Float32Array(4096), levels = new Float32Array(2048);
      this.#meter.getFloatTimeDomainData(samples);
      this.#meter.getFloatFrequencyData(levels);
      if (passed === 0 || samples.every(sample => sample === 0)) return;
      heard.seconds += passed;
      levels.forEach((decibels, at) => {
        const isPeak = decibels > -55 && decibels > levels[at - 1] && decibels > levels[at + 1];
        if (isPeak) heard.pitches.push((at * this.sampleRate) / 4096);
      });
    }
  };
}

function listen(title, setting, steps) {
  test(title, { timeout: 120_000 }, () => withTab(prepare, setting, steps));
}

listen("with sound on, each danced card is heard", { evening: firstTurn, isMuted: false }, async inPage => {
  const heard = await inPage(async () => {
    for (const label of ["Continue", "5,", "1,", "2,", "1,"]) await press(label);

    // Laying the cards plucks the same notes, so those have to die away first.
    await sleep(2.5);
    forget();
    await press("Dance");
    await shows("Atuq is thinking");
    return heard;
  });
  for (const [card, hertz] of [[5, 392], [1, 220], [2, 262]]) {
    assert(heard.pitches.some(pitch => Math.abs(pitch - hertz) < 10), `the ${card} wasn't heard`);
  }
});

listen("with sound off, nothing is heard", { evening: firstTurn, isMuted: true }, async inPage => {
  const heard = await inPage(async () => {
    for (const label of ["Continue", "5,", "1,", "2,", "1,", "Dance"]) await press(label);
    await shows("Atuq dances");
    await shows("Echo the shape");
    return heard;
  });
  assert.deepEqual([heard.notesStarted, heard.seconds], [0, 0]);
});

listen("turning sound off stops a ringing note", { evening: firstTurn, isMuted: false }, async inPage => {
  const secondsAfter = await inPage(async () => {
    for (const label of ["Continue", "5,"]) await press(label);
    await until(() => heard.seconds > 0);
    await press("Sound");
    forget();
    await sleep(2);
    const secondsAfter = heard.seconds;

    // It comes back when it's turned on again.
    for (const label of ["Sound", "1,"]) await press(label);
    await until(() => heard.seconds > secondsAfter);
    return secondsAfter;
  });

  // A note rings for 1.2 seconds. The meter reads the last tenth, and the audio runs a little ahead.
  assert(secondsAfter < 0.3, `it rang on for ${secondsAfter} seconds`);
});

listen("the solo stops when it's left", { evening: won, isMuted: false }, async inPage => {
  const { danced, notesStarted, seconds } = await inPage(async () => {
    await press("See the closing solo");
    await until(() => all(".node").length === 2);
    const danced = all(".node").map(node => node.textContent);
    await press("Another rival");
    heard.notesStarted = 0;

    // The second card is heard, and is allowed to ring out.
    await until(() => heard.seconds > 0);
    await sleep(2.5);
    heard.seconds = 0;
    await sleep(7.5);
    return { danced, ...heard };
  });
  assert.deepEqual(danced, ["7", "6"]);
  assert.deepEqual([notesStarted, seconds], [0, 0]);
});

listen("a friend's cards aren't heard once they've bowed out", { evening: lunasTurn, isMuted: false }, async inPage => {
  const { seconds, notesStarted } = await inPage(async () => {
    for (const label of ["Continue", "Show Luna's hand", "Hint"]) await press(label);
    await until(() => heard.seconds > 0);
    await press("Bow out");
    forget();
    await press("Next exchange");
    for (const key of "1257h") document.activeElement.dispatchEvent(new KeyboardEvent("keydown", { key, bubbles: true }));
    await sleep(2);
    const whileCovered = { ...heard };

    // The next turn's cards are heard as usual.
    for (const label of ["Show Luna's hand", "7,"]) await press(label);
    await until(() => heard.seconds > whileCovered.seconds);
    return whileCovered;
  });
  assert.equal(notesStarted, 0);
  assert(seconds < 0.3, `they rang on for ${seconds} seconds`);
});
