# Answer and Add a Step

This is a card duel after the scissor dance contests of the Andes. You echo the rises, falls and repeats of the other dancer's cards with numbers of your own, and then add one more. You can play one of three rivals, or a friend on the same screen. Whoever has the most applause at the end of the evening dances a closing solo.

## Start and play

The game is a web page of HTML and SVG, written in Stet. You need Stet and Node 22.15 or later. Run this in the project's folder, open http://127.0.0.1:8080, and choose a rival.

    stet run --watch

Click cards to lay them, and click one again to take it back. Then press **Dance**, or **Bow out** to give up the exchange. **Hint** lays your cheapest answer. On a keyboard, 1 to 9 lay a card, Backspace takes one back, Enter dances, H hints and B bows out.

Suppose that your rival dances **4, 3, 5**, which is a fall and then a rise, and you hold 1 1 2 5 7 7 9 9. You can answer with **5, 1, 2, 1**. It falls, then rises, and adds a step of your own. Its steps cost 4, 1 and 1, so you spend **6 stamina**. That leaves 14 of your 20, and you draw three cards. Your rival now has to echo a fall, a rise and a fall.

## Rules and limits

### The duel

- Cards run from 1 to 9. Each dancer draws from shuffled packs of their own, with three of each card.
- An evening has six exchanges, and a seventh if it's tied. A rival opens the first, and then you take turns to open.
- An opening is any one to three cards, and its dancer can't bow out instead.
- An answer is valid exactly when it matches every rise, fall and repeat of the last sequence, and is one card longer.
- Each step costs the exact difference between its two cards. You start with 20 stamina, and can't spend more than you have.
- After dancing, you draw one card, and another for every 5 stamina left, up to a hand of 8.
- Bowing out ends the exchange, and the other dancer wins one applause for each card laid in it. You regain 8 stamina and they regain 4, up to 20, and you both draw.
- No rival gives up the evening while they can afford an answer. Q'inti and Atuq answer whenever they can. Kuntur may bow out to save strength or to win, but never when the bow would lose it the evening at once and it could dance.
- The solo strings together the winner's unanswered sequences. If it's yours, you can take over and improvise. Beating a rival earns a star.

### Help as you play

- The prompt looks only one card ahead. Before your first card it offers a bow, in the same words whether or not you have an answer, unless you hold too few cards for one. Then it says how much the next card may cost if some would cost too much, or tells you to take one back if none can be laid.
- The hint finds the cheapest valid answer in your hand. It says so if there's none, or if you can't afford it.
- After you bow out, one sentence tells you what you missed. It gives what the hint would have found before you rested and drew, whatever you had laid. It comes with the news of the bow, and stays until you go on. Nothing is said of a rival's bow.
- All of this is free, except for a friend's hints.

### Playing a friend

**Play a friend** follows the same rules, and nobody moves for either of you. The first dancer takes the rival's place and cards, on the right. The second takes the player's, on the left.

- A name has up to 10 characters, counted as a reader sees them. Spaces around it are dropped, and a blank one becomes "Dancer 1" or "Dancer 2". The two names have to differ in more than case, which is compared without Turkish's special rules. Names that only look alike are accepted.
- Every turn begins covered, and nothing can be laid, hinted, danced or conceded until its dancer presses the button that shows their hand. A held key doesn't uncover it, and nor does the second half of a double click or tap.
- The hand goes as soon as its dancer moves, and so does the sound of its cards. Each card does sound as it's laid, so turn sound off if your friend has a good ear.
- However you leave and come back, the turn is covered again, with nothing laid. That includes whenever the browser hides the page, but not when its window only loses the focus.
- Each friend has three hints for the evening, including any tiebreak. The first press in a turn spends one, whatever it finds, and further presses in that turn are free.
- What a friend missed is as secret as their hand, so it waits until they next show that. It then begins "When you bowed out", and goes when they lay a card or bow out again. Covering the turn only hides it. After the evening's last bow, it comes with the news and uses their name.
- Either winner can take over the solo, and earns no star. **Rematch** swaps your places, with a new deal and three hints each.

### Saving

- The browser keeps one evening, from the moment that it begins, and saves it after every move. An unfinished one is given up only after a question. A finished one's solo can be seen from the first screen until you start another.
- If you move or spend a hint in another tab, the tab that you left goes back to the first screen, from where you can continue.
- A friend's hint is saved before it's given. If the browser has the evening but can't save the hint, it's neither given nor spent, since a reload would win it back.
- What you missed isn't saved, so a reload or a visit to the first screen drops it, even unread.
- A browser that crashes may lose its last minute of moves and spent hints.

### Screens and keyboards

- Stet's pages are experimental, and this one has been tried only in Chromium.
- With the standard font of 16 pixels, a turn and the solo each fit without scrolling in any window of at least 360 by 640, or 844 by 390. To make room, a friend's name may be shortened, and the board may take the dancers' place. On a touch screen, the cards and the buttons beside them are at least 44 pixels each way.
- The page may scroll in a smaller window, with a name that's wider than ten emoji, or while it warns of a failed save.
- The text grows with the browser's font. With one of up to 24 pixels, those same windows may scroll up and down, but never sideways, and every card, button and gauge stays whole.
- The page and its board take the colors of a light or dark contrast theme. With or without one, words have a contrast of at least 4.5 to 1, and lines, arrows and icons have 3 to 1. Disabled buttons and cards are left out of that.
- Dance takes the focus as soon as the laid cards can be danced, so Enter also dances cards that were clicked or hinted. If you then Tab to a card or a button, Enter or Space presses that one.
- H and B need a Latin keyboard layout, and do nothing with Shift.
- A screen reader finds the rival's cards in the board's label, and isn't told them as they're danced.

## What's proved, and what's only tested

The first command proves the claims. The second runs the tests, which need Chromium.

    stet prove
    stet test --scripts

### Proved

The proofs cover the game's rules, for rivals and friends alike, and not the page. Playing a move and finding the hint's cards always end without a crash, if the browser has enough stack for the search. The other rules aren't proved to finish, so what's said of them holds whenever they do.

- **Moves.** An answer is accepted exactly when it's valid, held and affordable, and the evening isn't over. A refused move changes nothing. A dance passes the turn and doesn't touch the other dancer. Each move spends or restores just the stamina that the rules give, and only danced cards leave a hand. A dancer draws as many cards as the rule says, and they're the next in their own pile. Each pack has three of every card.
- **The evening.** The first dancer opens it, and the two then open in turn. Each exchange that ends is kept, and gives its applause only to the dancer who didn't bow out. There's a winner exactly when at least six exchanges are over and the applause is unequal. It's the dancer with more, and the solo is their unanswered sequences, in order. Until then, whoever has the turn always has a move. A seventh exchange comes only after a tie and always settles it, and no evening takes more than 63 moves.
- **The hint.** It picks separate cards of your hand that make a valid answer, and no answer there is cheaper. It picks nothing only when there is none. If it finds its answer affordable, that answer is accepted. Otherwise no answer would be, and you can bow out.
- **What you missed.** It names the hint's answer, even one that you couldn't afford, and finds that you had an answer exactly when one would have been accepted. It goes by the cards and stamina that you have when it's asked, and changes nothing.
- **The prompt.** It tells you to dance exactly when your answer would be accepted, and never urges you on once you've overspent. It offers "any card", with no limit on the cost, only if you can afford every card that you have left. If it tells you to take a card back, no answer that begins with your laid cards would be accepted.
- **Friends' hints.** A friend is allowed one exactly when they've already had one on this turn, or have spent fewer than three. Only the first in a turn is spent, and never from the other friend's three. The rule for saving never lets an older tab undo a spent hint, unless it finds the save damaged.
- **The rivals.** Any move that a rival chooses on their turn is accepted, and none depends on which cards you hold or on either pile. You never win the evening by the move of a rival who could afford an answer. Atuq answers whenever an answer is affordable, and no answer would have cost less, though Atuq's openings needn't be the cheapest.

### Only tested

- Everything on the page is only tested. That includes its sentences and figures, calling a step up a rise and a step down a fall, the keys, the sound, and keeping a friend's hand hidden.
- So is asking each rule at the right moment and about the right dancer, such as working out what you missed before you rest and draw.
- It's only tested that saving keeps your moves and hints, brings them back, and tells a damaged save from a good one.
- The rules for names are only tested. So is that a pile begins with a whole pack, shuffled differently for each dancer and each evening.
- It's only tested that a rival always comes to a choice, and that each is harder to beat than the one before. So is that Q'inti adds any kind of step and answers whenever she can, and that Kuntur bows out to save strength or to win.
- The layout, larger fonts and contrast are tested with one set of typefaces and emulated settings. No real phone, system theme or screen reader has been tried, and nobody has listened to the sound.

## Where things are

| Path | What's there |
|-|-|
| site/src/rules/ | These are the game's rules and their claims, with no page in them. Start with evening.stet. The rivals are in rivals.stet, with their options, Kuntur's look-ahead and their proofs in rivals/. |
| site/src/game.stet | This holds the evening that's being played, and runs its phases. |
| site/src/draft.stet, hints.stet, missed.stet and solo.stet | These hold the laid cards, the Hint button, what was missed and the closing solo. |
| site/src/saving.stet | This keeps the evening in the browser, and settles which tab may save. |
| site/src/wording.stet, keys.stet and music.stet | These have the sentences, the keyboard and the sound. |
| site/src/app.stet, views/ and art/ | These are the page, its screens and its drawings, each with a style sheet beside it. |
| site/layouts.css and style.css | The first names and explains every layout, and the second has the styles that all parts share. |
| The .tests files | Each is beside the code that it tests, or is named for its subject, as friends.tests and layout.tests are. They share their steps in helpers.tests and their moves in evenings.tests. model.tests has the rules again, slow and plain, to check the game against. |
| test/ | These scripts measure the built page's fit, fonts, contrast and sound. |
| saved/ and proofs/ | Stet writes these, to record the saved types and a proof that it found. |

The page uses Stet's look, icons, dialog and shortcuts, and its Tailwind only to expand the layouts' names. It leaves out three kinds of part that might have fitted:

- It has no extra/sortable, because each card's price depends on the one before, so cards are laid one at a time and not dragged into order.
- It has no extra/data_table, because the exchanges are shown as a woven sash of small pictures.
- It has no toasts or tooltips, because news stays in the prompt until you act on it, and costs are written where a finger can find them too.
