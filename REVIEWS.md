# Reviews

## 2027-01-08, of dfef484

No wrong answer, wrong sentence, lost move or panic turned up. There are three small bugs.

### What I tried

All of it was on the built page in headless Chromium, with no real phone or screen reader, and without listening.

- 137 whole evenings, against each rival and between friends, beside a model of my own that tries every answer. It agreed with all 716 hints, the Dance button's forecasts, and the stamina, applause and sentence of all 634 bows. That includes when a friend is told. Calls had up to seven cards. Nobody came to dance eight.
- The cover, with Enter held down on several buttons, a held Space, double taps, Back and another tab. Also keys pressed behind How to play, Caps Lock and the number pad.
- Two tabs that hint or move at once, a rematch over another tab's evening, and a save that's damaged, a store that's full and one that's forbidden.
- Names with markup, emoji, Hebrew, Greek, Turkish and invisible characters.
- Nine crowded screens, each at 479 window sizes, with a mouse and with touch.

### Bugs, worst first

**1. A turn doesn't fit some windows of a tablet's size.**

- Input: a touch screen, and a window of 1024 by 721. In deal 16 against Atuq, after 435, look at the turn, and then bow out.
- Right: nothing scrolls. README.md says that a turn fits "any window that's at least 360 by 640", and 1024 by 720 does fit.
- Seen: the page is 745 pixels tall, and Bow out and Dance run 7 pixels off the bottom. After the bow it's 756, and the page scrolls itself by 17 pixels, which cuts off the top of the title. Everything can still be pressed.

It happens at widths from 761 to 1060, and these heights, between friends too:

| | Touch | Mouse |
|-|-|-|
| An ordinary turn | 721 to 744 | 721 to 722 |
| With what was missed | 661 to 666, and 721 to 755 | 721 to 733 |

With two names of ten emoji, the evening's last bow overflows by up to 61 pixels, and at a height of 762 too.

**2. The button on the warning of a failed save can hardly be read.**

- Input: fill the browser's local storage, and dance, at 360 by 640.
- Right: "Dismiss" can be read. It's the way to uncover Bow out and Dance, which the warning lies over.
- Seen: it's near black on dark purple, #1a1029 on #3a2856, a contrast of about 1.4 to 1. It works when it's pressed.

**3. Two Turkish names that differ only in case are accepted.**

- Input: Play a friend, with "Işık" and "IŞIK".
- Right: they're refused, as "Sol" and "SOL" are. README.md says that the two "have to differ in more than case".
- Seen: the evening begins. It does with "İpek" and "ipek" too.

### For the owner to decide

- **Should a friend's unread sentence outlast a reload, or a visit to the first screen?** In deal 16, after 435, Luna bows out, and somebody presses Rivals and then Continue. She shows her hand, and is never told. README.md says so, and the ticket says that it "needn't come back", but here it never came.
- **Should a hand be covered when its window only loses the focus?** README.md says that it's covered "even by switching to another tab or app". That happens when the browser hides the page. With a second window opened, the hand and a laid card stayed on show, as they presumably would on a laptop where another app leaves some of the page in view. I had no desktop to try that on.
- **Should laying a card be silent between friends?** Sound is on at first, and each number has its own pitch. So a friend who looks away can hear cards that are laid and taken back, or a hint that isn't danced. README.md warns of it, but How to play doesn't. I read this in the code, and didn't listen.
- **Should names that only look alike be refused?** "Ana Luz" is accepted beside the same with two spaces, and so is a name that's one zero-width space.

## 2027-01-08, of c62967b

The code is the same as in the review above, so its bugs and questions stand. I looked where it didn't, and found no wrong answer, lost move or panic. There are two more bugs, and both come with browser settings for poor sight.

### What I tried

All of it was on the built page in headless Chromium, with its settings and keyboard layouts emulated. I had no real phone or screen reader, and didn't listen.

- Larger default fonts, light and dark contrast themes, and very large, tall and wide windows, up to 5120 by 1440 and 2160 by 3840.
- 49 whole evenings of random keys, clicks, reloads and visits to How to play and the first screen, about 15,000 steps in all, against each rival and between friends. The hands, the gauges, the result, the star and the cards of an Encore all agreed with a model of my own.
- Double clicks and double taps where the first press puts another button under the pointer, such as Start a new one, Rematch or Dance, at four sizes. The second press never did anything.
- Leaving and rematching after a tiebreak, a rival who bows out behind How to play, very fast typing, and French and Russian keyboards.
- With a full store: leaving and continuing, starting another evening, and a withheld hint once there's room again. Also clearing the site's storage in the middle of an evening.
- 300 evenings against Kuntur, through the rules alone, to see when it bows. On the page, with the processor slowed six times, the longest stall in 12 of its openings was 0.4 seconds.

Seven cards is the longest dance, so the last review missed nothing there. A dancer who has laid six keeps at most two, and draws at most five.

### Bugs, worst first

**1. With a larger default font, Hint is off the left of the page, where no scrolling reaches it.**

- Input: set the browser's font size to 24 pixels, which is Chromium's "Very large", in a window of 1280 by 720. In deal 16 against Atuq, after 435, look at the turn. Any other turn will do.
- Right: every button can be pressed. README.md says that a turn fits "any window that's at least 360 by 640", and even a page that has to scroll should scroll to its buttons.
- Seen: Hint lies from 144 to 12 pixels left of the page's edge, so it can't be seen or clicked. "Bow out" is cut to "out". Dance runs 129 pixels off the right, and the cards' numbers are below the bottom, though scrolling reaches those.

At 20 pixels, which is "Large", a window of 1100 by 800 shows only 6 pixels of Hint. At that height, some of Hint is out of reach at widths from 1061 to 1293 with "Large", and from 1061 to 1567 with "Very large".

**2. In a light contrast theme, the shape to echo and the Sound button can hardly be seen.**

- Input: turn on forced colors with a light scheme, as a white contrast theme in Windows does. In deal 16 against Atuq, after 435, 5121, 87873, look at the board.
- Right: the arrows and the words "fall, rise, fall, fall" can be read, as they can in a dark contrast theme. So can the Sound button.
- Seen: they're cream on near white, and so is the Sound button while sound is on. The steps' costs are pale gray on the same white. The cards and the prompt can still be read.

### For the owner to decide

- **Should Kuntur give up the evening while it has an answer?** In deal 85 the moves are 23, 899, 3445, bow; 11, 778, 3345, 66898, 667877, bow; 11, 222, bow; 44, bow; 23, 355, 2554, 56611, 599776, bow; 77, bow; 543, 9878. It's the tiebreak, at 29 all. Kuntur has 18 stamina and could dance 4, 3, 1, 2, 1 for 5, but bows out, which loses the evening and gives the player the star. Dancing on couldn't have ended worse. It gave up with an affordable answer in 9 of 300 evenings against a player who always dances cheaply, though it was well behind in the other eight. Its card says that it "knows when to bow".
- **Should a screen reader be told the rival's cards?** The status goes from "Atuq dances." to "Echo the shape with any numbers…", and never gives the cards or the shape. The cards are in the board's label, which has to be sought out on every turn.
- **Should H and B work on a keyboard that isn't Latin?** With a Russian layout those two keys do nothing. They do nothing with Shift held either.
