// The screens that are hardest to fit, and a tab that shows them in a window of any size.
import { withTab } from "./chromium.mjs";
import { against, beforeLastBow, between, deal16, deal2, dearEarly, dearLast, through } from "./evenings.mjs";

// A scene is a saved evening, and the buttons to press from the first screen, by how they begin.
export const continued = (evening, ...presses) => ({ evening, presses: ["Continue", ...presses] });

const letters = ["W".repeat(10), "M".repeat(10)], emoji = ["🦊".repeat(10), "🦅".repeat(10)];
export const opened = through(deal16, "435");
const tiebreak = beforeLastBow(deal16);

export const turns = {
  "a first turn": continued(against("fox", opened)),
  "priced cards": continued(against("condor", opened), "9,"),
  "a hinted answer": continued(against("fox", through(deal16, "87873")), "Hint"),
  "a bow": continued(against("fox", opened), "Bow out"),
  "a covered turn": continued(between(emoji, tiebreak)),
  "a friend's bow to one card": continued(between(emoji, { deal: 16, moves: "4" }), "Show", "Bow out"),
  "the last bow": continued(between(emoji, dearLast), "Show", "Bow out"),
  "what a friend missed": continued(between(letters, dearEarly), "Show", "Bow out", "Next", "Show", "2,", "4,", "6,", "Dance", "Show"),
};

export const solos = {
  "my solo": continued(against("condor", tiebreak), "The closing solo"),
  "a rival's solo": continued(against("condor", beforeLastBow(deal2)), "Bow out", "The closing solo"),
  "a friend's solo": continued(between(emoji, tiebreak), "Show", "Bow out", "The closing solo"),
};

// What comes before an evening, or lies over one.
export const others = {
  "the first screen": { evening: between(emoji, tiebreak), presses: [] },
  "how to play": continued(against("fox", opened), "How to play"),
  "the friends' names": { evening: against("fox", opened), presses: ["Two dancers"] },
  "giving up an evening": { evening: between(letters, opened), presses: ["Gentle"] },
  "a failed save": { ...continued(against("fox", opened), "Bow out"), isFull: true },
};

// The game is shown in a frame, which is its window as far as styles go. A frame changes size at
// once, where a real window takes a repaint. A contrast theme is "light" or "dark".
export function withScenes({ hasTouch = false, fontSize = 16, contrastTheme }, steps) {
  return withTab(() => {}, null, async (inPage, send) => {
    await inPage(() => shows("Choose your rival"));
    const features = Object.entries({
      "prefers-reduced-motion": "reduce",
      ...(contrastTheme && { "forced-colors": "active", "prefers-color-scheme": contrastTheme }),
    });
    await send("Emulation.setEmulatedMedia", { features: features.map(([name, value]) => ({ name, value })) });
    await send("Emulation.setDeviceMetricsOverride", { width: 1280, height: 1280, deviceScaleFactor: 1, mobile: false });
    await send("Emulation.setTouchEmulationEnabled", { enabled: hasTouch });
    await send("Page.setFontSizes", { fontSizes: { standard: fontSize } });

    // The page's policy would refuse the `eval` that takes a test's code into the frame.
    await send("Page.setBypassCSP", { enabled: true });
    function inGame(code, ...values) {
      return inPage(source => frames[0].eval(source), `(${code})(...${JSON.stringify(values)})`);
    }

    async function show({ evening, presses, isFull }, [width, height] = [1280, 720]) {
      await inPage(({ evening, isFull, width, height }) => new Promise(onload => {
        localStorage.clear();
        localStorage.evening = JSON.stringify(evening);
        for (let size = 1 << 23; isFull && size > 0; size >>= 1) {
          try {
            localStorage.filler = (localStorage.filler ?? "") + "x".repeat(size);
          } catch {}
        }

        const frame = Object.assign(document.createElement("iframe"), { src: "/", width, height, onload });
        frame.style = "display: block; border: 0";
        document.body.replaceChildren(frame);
      }).then(() => {}), { evening, isFull, width, height });
      await inGame(async (presses, isFull) => {
        for (const label of presses) await press(label);
        if (isFull) await shows("Dismiss");
      }, presses, isFull);
    }

    // Scrolls up or down to a button and clicks its middle, which misses one that's out of reach. The
    // pointer stays there.
    async function click(label) {
      const point = await inGame(label => {
        const button = all("button").find(it => (it.ariaLabel ?? it.textContent).startsWith(label));
        scrollBy(0, button.getBoundingClientRect().top - innerHeight / 2);
        const { x, y, width, height } = button.getBoundingClientRect();
        return { x: x + width / 2, y: y + height / 2 };
      }, label);
      for (const type of ["mouseMoved", "mousePressed", "mouseReleased"]) {
        await send("Input.dispatchMouseEvent", { type, ...point, button: "left", clickCount: 1 });
      }
    }

    await steps({ fontSize, show, click, inGame, send });
  });
}
