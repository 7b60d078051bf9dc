// Runs in the page, and lists whatever is cut off, out of reach or run together.

// In pixels. Edges that are this close count as touching, since layout is rounded.
const rounding = 0.5;
const leastGapInGauge = 3;
const leastBoardCard = 20;

// These are multiples of the browser's font size.
// The smallest words are a card's price, at 0.6, less some rounding.
const leastWords = 0.59;
// The board's smallest words are set at 0.9375. Words that didn't grow would be 0.75 or less.
const leastBoardWords = 0.9;
// A name of ten ordinary letters, and the field's padding.
const leastField = 7;

const root = document.documentElement;
const boxOf = element => element.getBoundingClientRect();
const fontSizeOf = element => parseFloat(getComputedStyle(element).fontSize);
const named = element => `${element.localName}.${element.classList} "${element.textContent.slice(0, 24)}"`;
const overlap = (a, b) => Math.min(a.right, b.right) - Math.max(a.left, b.left) > rounding
  && Math.min(a.bottom, b.bottom) - Math.max(a.top, b.top) > rounding;

function* scrolling(front, mayScroll) {
  if ([root, front].some(it => it.scrollWidth > it.clientWidth)) yield "it scrolls sideways";
  if (root.scrollHeight > root.clientHeight && !mayScroll) yield "it scrolls up and down";
}

// What a player presses or reads, each of which needs a place of its own.
function partsOf(front) {
  return [...front.querySelectorAll("button, input, .gauge, .board, .sash, .prompt, .missed, .verdict > :not(.row)")];
}

function* partsOffThePage(parts, front) {
  for (const part of parts) {
    const { left, right, top } = boxOf(part);
    if (left < -rounding || right > root.clientWidth + rounding || top + scrollY + front.scrollTop < 0) {
      yield `${named(part)} is off the page`;
    }
  }
}

function* partsThatOverlap(parts) {
  for (const [at, part] of parts.entries()) {
    const box = boxOf(part);
    for (const other of parts.slice(0, at)) {
      if (overlap(box, boxOf(other))) yield `${named(part)} overlaps ${named(other)}`;
    }
  }
}

// The text nodes that show, outside drawings.
function* textsOf(front) {
  const texts = document.createTreeWalker(front, NodeFilter.SHOW_TEXT);
  for (let text; (text = texts.nextNode()); ) {
    const element = text.parentElement;
    if (text.data.trim() && !element.closest("svg") && element.checkVisibility({ visibilityProperty: true })) yield text;
  }
}

// Each line of a text, without the spaces around it or the room above and below its letters.
function runsOf(text) {
  const element = text.parentElement, range = new Range();
  range.setStart(text, text.data.search(/\S/));
  range.setEnd(text, text.data.trimEnd().length);

  // A friend's name may be shortened, so only the part that shows counts.
  const isFriendsName = element.matches(".as-friends :is(.gauge strong, .woven .name)");
  return [...(isFriendsName ? [boxOf(element)] : range.getClientRects())]
    .map(({ left, right, top, bottom, height }) => ({ element, left, right, top: top + height / 4, bottom: bottom - height / 4 }));
}

function* wordsTooSmall(texts, fontSize) {
  for (const { parentElement } of texts) {
    if (fontSizeOf(parentElement) < leastWords * fontSize) yield `${named(parentElement)} is too small`;
  }
}

function* wordsOutOfPlace(runs) {
  for (const { element, left, right, top, bottom } of runs) {
    const holder = boxOf(element.closest("button, strong, .gauge, .sash li, .board, .verdict, dialog > *, :popover-open, body"));

    // A price is a tag that sticks out above its card.
    const isAbove = top < holder.top && !element.matches(".price");
    if (left < holder.left - rounding || right > holder.right + rounding || bottom > holder.bottom || isAbove) {
      yield `${named(element)} runs out of its place`;
    }
  }
}

function* wordsThatRunTogether(runs) {
  for (const [at, run] of runs.entries()) {
    const gap = run.element.closest(".gauge") ? leastGapInGauge : 0;
    const widened = { ...run, left: run.left - gap, right: run.right + gap };
    for (const other of runs.slice(0, at)) {
      if (overlap(widened, other)) yield `${named(run.element)} runs into ${named(other.element)}`;
    }
  }
}

function* narrowFields(front, fontSize) {
  for (const field of front.querySelectorAll("input")) {
    if (boxOf(field).width < leastField * fontSize) yield "a field is too narrow to show a name";
  }
}

function* unreadableBoard(fontSize) {
  for (const remark of all(".remark")) {
    if (boxOf(remark).width > boxOf(remark.ownerSVGElement).width) yield `${named(remark)} is cut off`;
  }

  // The board is scaled to fit, so its words have to grow in its own units.
  const words = all(".board :is(.label, .step, .node) text");
  if (words.some(text => fontSizeOf(text) < leastBoardWords * fontSize)) yield "the board's words don't grow";
  if (all(".board .node rect").some(card => boxOf(card).height < leastBoardCard)) yield "the board is too small to read";
}

// Gives the game's frame this size, and makes every check of whatever is in front.
export function findFaults({ width, height, fontSize, mayScroll }) {
  Object.assign(frameElement, { width, height });
  const front = document.querySelector(":modal, :popover-open") ?? document.body;
  const parts = partsOf(front), texts = [...textsOf(front)], runs = texts.flatMap(runsOf);
  return [...new Set([
    ...scrolling(front, mayScroll),
    ...partsOffThePage(parts, front),
    ...partsThatOverlap(parts),
    ...wordsTooSmall(texts, fontSize),
    ...wordsOutOfPlace(runs),
    ...wordsThatRunTogether(runs),
    ...narrowFields(front, fontSize),
    ...unreadableBoard(fontSize),
  ])];
}
