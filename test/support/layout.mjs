// Which windows to try, and what's wrong with the page in one.
import { turns } from "./scenes.mjs";

// Runs in the page. Finds the last width and the last height before each change in its style sheets.
function findBreaks(fontSize) {
  const rulesOf = parent => [...(parent.cssRules ?? [])].flatMap(rule => [rule, ...rulesOf(rule)]);
  const queries = [...document.styleSheets].flatMap(rulesOf).map(rule => rule.media?.mediaText ?? "");
  const breaks = { width: [], height: [] };
  for (const [feature] of queries.join().matchAll(/\([^()]*\)/g)) {
    for (const [, size, unit] of feature.matchAll(/([\d.]+)(px|r?em)/g)) {
      const pixels = size * (unit === "px" ? 1 : fontSize), isLeast = /min-|(width|height) (<|>=) /.test(feature);
      breaks[feature.includes("width") ? "width" : "height"].push(isLeast ? Math.ceil(pixels) - 1 : Math.floor(pixels));
    }
  }

  return breaks;
}

// A layout has least room in its shortest window, at its narrowest or its widest. So these are all
// such corners that README.md promises, including where a window turns from wide to tall.
export async function tightestWindows(tab) {
  await tab.show(turns["a first turn"]);
  const breaks = await tab.inGame(findBreaks, tab.fontSize);
  const widths = new Set([360, 844, 1333, 2560, ...breaks.width.flatMap(last => [last, last + 1])]);
  const heights = new Set([390, 640, 800, 1440, ...breaks.height.map(last => last + 1)]);
  return [...widths]
    .flatMap(width => [...heights, width - 1, width].map(height => [width, height]))
    .filter(([width, height]) => (width >= 360 && height >= 640) || (width >= 844 && height >= 390));
}

// Runs in the page, and lists whatever is cut off, out of reach or run together.
function findFaults({ width, height, fontSize, mayScroll }) {
  Object.assign(frameElement, { width, height });

  const faults = [], root = document.documentElement;
  const boxOf = it => it.getBoundingClientRect();
  const named = element => `${element.localName}.${element.classList} "${element.textContent.slice(0, 24)}"`;
  const overlap = (a, b) => Math.min(a.right, b.right) - Math.max(a.left, b.left) > 0.5
    && Math.min(a.bottom, b.bottom) - Math.max(a.top, b.top) > 0.5;

  const front = document.querySelector(":modal, :popover-open") ?? document.body;
  if ([root, front].some(it => it.scrollWidth > it.clientWidth)) faults.push("it scrolls sideways");
  if (root.scrollHeight > root.clientHeight && !mayScroll) faults.push("it scrolls up and down");

  const parts = [...front.querySelectorAll("button, input, .gauge, .board, .sash, .prompt, .missed, .verdict > :not(.row)")];
  parts.forEach((part, at) => {
    const box = boxOf(part);
    if (box.left < -0.5 || box.right > root.clientWidth + 0.5 || box.top + scrollY + front.scrollTop < 0) {
      faults.push(`${named(part)} is off the page`);
    }

    for (const other of parts.slice(0, at)) {
      if (overlap(box, boxOf(other))) faults.push(`${named(part)} overlaps ${named(other)}`);
    }
  });

  // Each run of words, without the spaces around it or the room above and below its letters.
  const runs = [], texts = document.createTreeWalker(front, NodeFilter.SHOW_TEXT);
  for (let text; (text = texts.nextNode()); ) {
    const element = text.parentElement, range = new Range();
    if (!text.data.trim() || element.closest("svg") || !element.checkVisibility({ visibilityProperty: true })) continue;
    range.setStart(text, text.data.search(/\S/));
    range.setEnd(text, text.data.trimEnd().length);
    if (parseFloat(getComputedStyle(element).fontSize) < 0.59 * fontSize) faults.push(`${named(element)} is too small`);
    const isFriendsName = element.matches(".as-friends :is(.gauge strong, .woven .name)");
    for (const { left, right, top, bottom, height } of isFriendsName ? [boxOf(element)] : range.getClientRects()) {
      runs.push({ element, left, right, top: top + height / 4, bottom: bottom - height / 4 });
    }
  }

  runs.forEach((run, at) => {
    const holder = boxOf(run.element.closest("button, strong, .gauge, .sash li, .board, .verdict, dialog > *, :popover-open, body"));
    const isTag = run.element.matches(".price");
    if (run.left < holder.left - 0.5 || run.right > holder.right + 0.5 || run.bottom > holder.bottom || (run.top < holder.top && !isTag)) {
      faults.push(`${named(run.element)} runs out of its place`);
    }

    const margin = run.element.closest(".gauge") ? 3 : 0;
    for (const other of runs.slice(0, at)) {
      if (overlap({ ...run, left: run.left - margin, right: run.right + margin }, other)) {
        faults.push(`${named(run.element)} runs into ${named(other.element)}`);
      }
    }
  });

  for (const field of front.querySelectorAll("input")) {
    if (boxOf(field).width < 7 * fontSize) faults.push("a field is too narrow to show a name");
  }

  for (const remark of all(".remark")) {
    if (boxOf(remark).width > boxOf(remark.ownerSVGElement).width) faults.push(`${named(remark)} is cut off`);
  }

  // The board is scaled to fit, so its words have to grow in its own units.
  for (const text of all(".board :is(.label, .step, .node) text")) {
    if (parseFloat(getComputedStyle(text).fontSize) < 0.9 * fontSize) faults.push("the board's words don't grow");
  }

  if (all(".board .node rect").some(card => boxOf(card).height < 20)) faults.push("the board is too small to read");
  return [...new Set(faults)];
}

// Shows each scene in each window. Returns each fault once, with the windows that have it.
export async function faultsIn(tab, scenes, windows, { mayScroll = false } = {}) {
  const found = [];
  for (const [title, scene] of Object.entries(scenes)) {
    await tab.show(scene);

    // These drawings take most of the time, and give nothing its size.
    await tab.inGame(() => all(".scenery > *, .move .picture > *").forEach(it => (it.style.display = "none")));

    const trials = windows.map(([width, height]) => ({ width, height, fontSize: tab.fontSize, mayScroll }));
    const results = await tab.inGame(`trials => trials.map(${findFaults})`, trials);
    results.forEach((faults, at) => {
      for (const fault of faults) found.push([`${title}: ${fault}`, windows[at].join("x")]);
    });
  }

  return [...Map.groupBy(found, ([fault]) => fault)]
    .map(([fault, cases]) => `${fault}, in ${cases.length}: ${cases.slice(0, 5).map(([, window]) => window).join(" ")}`);
}
