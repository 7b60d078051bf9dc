// Measures how well words and icons stand out, by comparing pictures of the page with and without
// them. So it takes in whatever lies behind them, and any color that the browser forces.

// The least contrast that's readable.
const leastFor = { words: 4.5, drawings: 3 };

// Runs in the page. Hides every mark of one kind, outside disabled buttons, and says where each was.
function hide(kind) {
  const front = document.querySelector(":modal, :popover-open") ?? document.body;
  const marks = [];
  function add(element, cover, text) {
    const place = [element.parentElement, element].map(it => [it.localName, ...it.classList].join(".")).join(" > ");
    marks.push({ place, text, box: cover.getBoundingClientRect().toJSON() });
    cover.style.opacity = 0;
    cover.dataset.isHidden = "";
  }

  // An emoji has colors of its own, which no style changes.
  const hasInk = node => node instanceof Text && /[^\s\p{Emoji_Presentation}]/u.test(node.data);

  const selector = kind === "words" ? "*" : ".label path, .step path, button:not(.plain) > svg";
  for (const element of front.querySelectorAll(selector)) {
    if (element.closest(":disabled") || !element.checkVisibility({ visibilityProperty: true })) continue;
    if (kind === "drawings") add(element, element, "");
    else if (element.matches("text")) add(element, element, element.textContent);
    else for (const text of [...element.childNodes].filter(hasInk)) {
      // No style makes words clear in a contrast theme, so they go in a tag that can be.
      const cover = document.createElement("hidden-words");
      text.replaceWith(cover);
      cover.append(text);
      add(element, cover, text.data.trim());
    }
  }

  return marks;
}

function showAgain() {
  for (const cover of all("hidden-words")) cover.replaceWith(...cover.childNodes);
  for (const element of all("[data-is-hidden]")) element.style.opacity = "";
}

// Runs in the page. Gives the contrast between two pictures in each box, by WCAG's formulas.
async function compare(boxes, ...pictures) {
  const [shown, hidden] = await Promise.all(pictures.map(async picture => {
    const image = Object.assign(new Image(), { src: `data:image/png;base64,${picture}` });
    await image.decode();
    const context = new OffscreenCanvas(image.width, image.height).getContext("2d", { willReadFrequently: true });
    context.drawImage(image, 0, 0);
    return context;
  }));

  const linear = Array.from({ length: 256 }, (_, it) => (it <= 10 ? it / 255 / 12.92 : ((it / 255 + 0.055) / 1.055) ** 2.4));
  const light = (bytes, at) => 0.2126 * linear[bytes[at]] + 0.7152 * linear[bytes[at + 1]] + 0.0722 * linear[bytes[at + 2]] + 0.05;
  return boxes.map(({ x, y, width, height }) => {
    const area = [x, y - 1, width, height + 2].map(it => Math.ceil((it * shown.canvas.width) / innerWidth));
    const [ink, paper] = [shown, hidden].map(it => it.getImageData(...area).data);
    const changes = [];
    for (let at = 0; at < ink.length; at += 4) {
      const ratio = light(ink, at) / light(paper, at);
      if (ratio !== 1) changes.push(Math.max(ratio, 1 / ratio));
    }

    // Most of a stroke's pixels are blurred edges, and the very strongest may be over something else.
    return changes.sort((a, b) => b - a)[Math.floor(changes.length / 10)] ?? 1;
  });
}

// Every word, figure, line, arrow and icon that shows, with its contrast.
export async function marksIn(tab) {
  // The pictures are enlarged, so that a thin stroke fills a pixel.
  const clip = await tab.inGame(() => ({ x: 0, y: 0, width: innerWidth, height: innerHeight, scale: 2 }));
  const picture = async () => (await tab.send("Page.captureScreenshot", { clip, optimizeForSpeed: true })).data;

  const shown = await picture(), found = [];
  for (const kind in leastFor) {
    const marks = await tab.inGame(hide, kind), hidden = await picture();
    await tab.inGame(showAgain);
    const contrasts = await tab.inGame(compare, marks.map(it => it.box), shown, hidden);
    found.push(...marks.map((mark, at) => ({ ...mark, kind, contrast: contrasts[at] })));
  }

  return found;
}

export function unreadable(marks) {
  const described = ({ place, text, contrast }) => `${place} "${text}": ${contrast.toFixed(1)} to 1`;
  return [...new Set(marks.filter(mark => mark.contrast < leastFor[mark.kind]).map(described))];
}
