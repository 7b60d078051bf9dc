// Finds the tightest windows of every layout, and makes the checks of faults.mjs in each.
import { readFileSync } from "node:fs";
import { turns } from "./scenes.mjs";

// That module runs in the page, which imports it from this address.
const faultsModule = `data:text/javascript,${encodeURIComponent(readFileSync(new URL("faults.mjs", import.meta.url), "utf8"))}`;

// Runs in the page. Finds the last width and the last height before each change in its style sheets.
function findBreaks(fontSize) {
  const rulesOf = parent => [...(parent.cssRules ?? [])].flatMap(rule => [rule, ...rulesOf(rule)]);
  const queries = [...document.styleSheets].flatMap(rulesOf).map(rule => rule.media?.mediaText ?? "");
  const breaks = { width: [], height: [] };
  for (const [feature] of queries.join().matchAll(/\([^()]*\)/g)) {
    for (const [, size, unit] of feature.matchAll(/([\d.]+)(px|r?em)/g)) {
      const pixels = size * (unit === "px" ? 1 : fontSize), isLeast = /min-|(width|height) (<|>=) /.test(feature);
      breaks[feature.includes("width") ? "width" : "height"].push(isLeast ? Math.ceil(pixels) - 1 : Math.floor(pixels));
    }
  }

  return breaks;
}

// A layout has least room in its shortest window, at its narrowest or its widest. So these are all
// such corners that README.md promises, including where a window turns from wide to tall.
export async function tightestWindows(tab) {
  await tab.show(turns["a first turn"]);
  const breaks = await tab.inGame(findBreaks, tab.fontSize);

  // Beside the breaks are the smallest windows, and two in which the game grows: by the rule in
  // style.css, that begins past 1333 by 800.
  const widths = new Set([360, 844, 1333, 2560, ...breaks.width.flatMap(last => [last, last + 1])]);
  const heights = new Set([390, 640, 800, 1440, ...breaks.height.map(last => last + 1)]);
  return [...widths]
    .flatMap(width => [...heights, width - 1, width].map(height => [width, height]))
    .filter(([width, height]) => (width >= 360 && height >= 640) || (width >= 844 && height >= 390));
}

// Shows each scene in each window. Returns each fault once, with the windows that have it.
export async function faultsIn(tab, scenes, windows, { mayScroll = false } = {}) {
  const found = [];
  for (const [title, scene] of Object.entries(scenes)) {
    await tab.show(scene);

    // These drawings take most of the time, and give nothing its size.
    await tab.inGame(() => all(".scenery > *, .move .picture > *").forEach(it => (it.style.display = "none")));

    const trials = windows.map(([width, height]) => ({ width, height, fontSize: tab.fontSize, mayScroll }));
    const results = await tab.inGame(async (module, trials) => trials.map((await import(module)).findFaults), faultsModule, trials);
    results.forEach((faults, at) => {
      for (const fault of faults) found.push([`${title}: ${fault}`, windows[at].join("x")]);
    });
  }

  return [...Map.groupBy(found, ([fault]) => fault)]
    .map(([fault, cases]) => `${fault}, in ${cases.length}: ${cases.slice(0, 5).map(([, window]) => window).join(" ")}`);
}
