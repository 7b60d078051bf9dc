// The screens that are hardest to fit, and a tab that shows them in a window of any size.
import { withTab } from "./chromium.mjs";

// Reads moves that are written as in "435 5121 bow".
export function movesOf(written) {
  return written.split(/\s+/).map(move => (move === "bow" ? "bow_out" : { dance: [...move].map(Number) }));
}

// A scene is a saved evening, and the buttons to press from the first screen, by how they begin.
export function against(rival, deal, moves, ...presses) {
  return { evening: { rival, deal, moves: movesOf(moves) }, presses: ["Continue", ...presses] };
}

function between([first, second], deal, moves, ...presses) {
  const friends = { first: { name: first.repeat(10) }, second: { name: second.repeat(10) } };
  return { evening: { friends, deal, moves: movesOf(moves) }, presses: ["Continue", ...presses] };
}

const letters = ["W", "M"], emoji = ["🦊", "🦅"];

// Deal 16, up to the last bow of its tiebreak.
const tiebreak = `435 5121 87873 769744 bow 67 122 4889 14456 bow 998 bow 55 665 3322 99332 bow
  876 9866 54112 541133 bow 44 777 bow 989 3121 43655 989776`;

// The second friend has a long answer that's too dear, in the second exchange or in the last.
const dearEarly = "77 776 3321 bow 11 998 3319 55123";
const dearLast = `12 265 7877 56113 bow 33 666 8884 bow 989 5177 32445 bow 22 334 4496 11545 bow
  999 bow 55 776 7736 33124`;

const lost = "987 6532 76322 876116 bow 99 556 7785 88979 bow 11 bow 33 444 bow 321 5422 76555 bow 44 221 8877 99887";

export const turns = {
  "a first turn": against("fox", 16, "435"),
  "priced cards": against("condor", 16, "435", "9,"),
  "a hinted answer": against("fox", 16, "435 5121 87873", "Hint"),
  "a bow": against("fox", 16, "435", "Bow out"),
  "a covered turn": between(emoji, 16, tiebreak),
  "a friend's bow to one card": between(emoji, 16, "4", "Show", "Bow out"),
  "the last bow": between(emoji, 164, dearLast, "Show", "Bow out"),
  "what a friend missed": between(letters, 8, dearEarly, "Show", "Bow out", "Next", "Show", "2,", "4,", "6,", "Dance", "Show"),
};

export const solos = {
  "my solo": against("condor", 16, tiebreak, "The closing solo"),
  "a rival's solo": against("condor", 2, lost, "Bow out", "The closing solo"),
  "a friend's solo": between(emoji, 16, tiebreak, "Show", "Bow out", "The closing solo"),
};

// What comes before an evening, or lies over one.
export const others = {
  "the first screen": { ...turns["a covered turn"], presses: [] },
  "how to play": against("fox", 16, "435", "How to play"),
  "the friends' names": { ...turns["a first turn"], presses: ["Two dancers"] },
  "giving up an evening": { ...between(letters, 16, "435"), presses: ["Gentle"] },
  "a failed save": { ...against("fox", 16, "435", "Bow out"), isFull: true },
};

// The game is shown in a frame, which is its window as far as styles go. A frame changes size at
// once, where a real window takes a repaint. A contrast theme is "light" or "dark".
export function withScenes({ hasTouch = false, fontSize = 16, contrastTheme }, steps) {
  return withTab(() => {}, null, async (inPage, send) => {
    await inPage(() => shows("Choose your rival"));
    const features = Object.entries({
      "prefers-reduced-motion": "reduce",
      ...(contrastTheme && { "forced-colors": "active", "prefers-color-scheme": contrastTheme }),
    });
    await send("Emulation.setEmulatedMedia", { features: features.map(([name, value]) => ({ name, value })) });
    await send("Emulation.setDeviceMetricsOverride", { width: 1280, height: 1280, deviceScaleFactor: 1, mobile: false });
    await send("Emulation.setTouchEmulationEnabled", { enabled: hasTouch });
    await send("Page.setFontSizes", { fontSizes: { standard: fontSize } });

    // The page's policy would refuse the `eval` that takes a test's code into the frame.
    await send("Page.setBypassCSP", { enabled: true });
    function inGame(code, ...values) {
      return inPage(source => frames[0].eval(source), `(${code})(...${JSON.stringify(values)})`);
    }

    async function show({ evening, presses, isFull }, [width, height] = [1280, 720]) {
      await inPage(({ evening, isFull, width, height }) => new Promise(onload => {
        localStorage.clear();
        localStorage.evening = JSON.stringify(evening);
        for (let size = 1 << 23; isFull && size > 0; size >>= 1) {
          try {
            localStorage.filler = (localStorage.filler ?? "") + "x".repeat(size);
          } catch {}
        }

        const frame = Object.assign(document.createElement("iframe"), { src: "/", width, height, onload });
        frame.style = "display: block; border: 0";
        document.body.replaceChildren(frame);
      }).then(() => {}), { evening, isFull, width, height });
      await inGame(async (presses, isFull) => {
        for (const label of presses) await press(label);
        if (isFull) await shows("Dismiss");
      }, presses, isFull);
    }

    // Scrolls up or down to a button and clicks its middle, which misses one that's out of reach. The
    // pointer stays there.
    async function click(label) {
      const point = await inGame(label => {
        const button = all("button").find(it => (it.ariaLabel ?? it.textContent).startsWith(label));
        scrollBy(0, button.getBoundingClientRect().top - innerHeight / 2);
        const { x, y, width, height } = button.getBoundingClientRect();
        return { x: x + width / 2, y: y + height / 2 };
      }, label);
      for (const type of ["mouseMoved", "mousePressed", "mouseReleased"]) {
        await send("Input.dispatchMouseEvent", { type, ...point, button: "left", clickCount: 1 });
      }
    }

    await steps({ fontSize, show, click, inGame, send });
  });
}
