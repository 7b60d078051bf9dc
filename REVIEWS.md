# Reviews

## 2027-01-08, of dfef484

No wrong answer, wrong sentence, lost move or panic turned up. There are three small bugs.

### What I tried

All of it was on the built page in headless Chromium, with no real phone or screen reader, and without listening.

- 137 whole evenings, against each rival and between friends, beside a model of my own that tries every answer. It agreed with all 716 hints, the Dance button's forecasts, and the stamina, applause and sentence of all 634 bows. That includes when a friend is told. Calls had up to seven cards. Nobody came to dance eight.
- The cover, with Enter held down on several buttons, a held Space, double taps, Back and another tab. Also keys pressed behind How to play, Caps Lock and the number pad.
- Two tabs that hint or move at once, a rematch over another tab's evening, and a save that's damaged, a store that's full and one that's forbidden.
- Names with markup, emoji, Hebrew, Greek, Turkish and invisible characters.
- Nine crowded screens, each at 479 window sizes, with a mouse and with touch.

### Bugs, worst first

**1. A turn doesn't fit some windows of a tablet's size.**

- Input: a touch screen, and a window of 1024 by 721. In deal 16 against Atuq, after 435, look at the turn, and then bow out.
- Right: nothing scrolls. README.md says that a turn fits "any window that's at least 360 by 640", and 1024 by 720 does fit.
- Seen: the page is 745 pixels tall, and Bow out and Dance run 7 pixels off the bottom. After the bow it's 756, and the page scrolls itself by 17 pixels, which cuts off the top of the title. Everything can still be pressed.

It happens at widths from 761 to 1060, and these heights, between friends too:

| | Touch | Mouse |
|-|-|-|
| An ordinary turn | 721 to 744 | 721 to 722 |
| With what was missed | 661 to 666, and 721 to 755 | 721 to 733 |

With two names of ten emoji, the evening's last bow overflows by up to 61 pixels, and at a height of 762 too.

**2. The button on the warning of a failed save can hardly be read.**

- Input: fill the browser's local storage, and dance, at 360 by 640.
- Right: "Dismiss" can be read. It's the way to uncover Bow out and Dance, which the warning lies over.
- Seen: it's near black on dark purple, #1a1029 on #3a2856, a contrast of about 1.4 to 1. It works when it's pressed.

**3. Two Turkish names that differ only in case are accepted.**

- Input: Play a friend, with "Işık" and "IŞIK".
- Right: they're refused, as "Sol" and "SOL" are. README.md says that the two "have to differ in more than case".
- Seen: the evening begins. It does with "İpek" and "ipek" too.

### For the owner to decide

- **Should a friend's unread sentence outlast a reload, or a visit to the first screen?** In deal 16, after 435, Luna bows out, and somebody presses Rivals and then Continue. She shows her hand, and is never told. README.md says so, and the ticket says that it "needn't come back", but here it never came.
- **Should a hand be covered when its window only loses the focus?** README.md says that it's covered "even by switching to another tab or app". That happens when the browser hides the page. With a second window opened, the hand and a laid card stayed on show, as they presumably would on a laptop where another app leaves some of the page in view. I had no desktop to try that on.
- **Should laying a card be silent between friends?** Sound is on at first, and each number has its own pitch. So a friend who looks away can hear cards that are laid and taken back, or a hint that isn't danced. README.md warns of it, but How to play doesn't. I read this in the code, and didn't listen.
- **Should names that only look alike be refused?** "Ana Luz" is accepted beside the same with two spaces, and so is a name that's one zero-width space.
