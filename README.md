# Answer and Add a Step

A card duel after the scissor dance contests of the Andes. Echo the rises, falls and repeats of your rival's cards with any numbers of your own, and then add one more. Play one of three rivals, or a friend on the same screen. Whoever has the most applause at the end of the evening dances a closing solo.

Click cards to lay them, click one again to take it back, and press **Dance**, or **Bow out**. **Hint** lays your cheapest answer. By keyboard, 1 to 9 lay a card, Backspace takes one back, Enter dances, H hints and B bows out. Enter dances cards that were clicked or hinted too, since Dance takes the focus as soon as they can be danced. If you then Tab to a card or a button, Enter or Space presses that one. H and B need a Latin keyboard layout, without Shift. A screen reader finds the rival's cards in the board's label, and isn't told them as they're danced.

With the browser's standard font of 16 pixels, a turn and the closing solo each fit without scrolling in any window that's at least 360 by 640, or at least 844 by 390. The gauges and the sash shorten a friend's name if they have to. Where there's least room, the two dancers give their place to the board. A smaller window may scroll, and so may a page with a name that's wider than ten emoji, or with the warning of a failed save.

The text grows with the browser's font. With one of up to 24 pixels, those same windows may scroll up and down, but never sideways, and every card, button and gauge stays whole. In a contrast theme, light or dark, the page and its board take the theme's colors.

It's a page of HTML and SVG, written in Stet. Stet's pages are experimental, and this one has been tried only in Chromium.

    stet run --watch       # serves the page
    stet test --scripts    # runs the tests, and measures and listens to the page in Chromium
    stet prove             # proves the claims

## The rules

- **An answer** is valid exactly when it matches every rise, fall and repeat of the last sequence, and is one card longer.
- **Each step costs stamina:** the exact difference between its two cards. You start with 20, and can't spend more than you have.
- **Stamina sets the draw.** After dancing, you draw one card and another for every 5 stamina left, up to a hand of 8.
- **The hint** finds the cheapest valid answer in your hand. It says so if there's none, or if you can't afford it.
- **The prompt** looks one card ahead as you answer. Before your first card it says that you can bow out, in the same words whether or not there's an answer, unless you hold too few cards for one. Then it says how much the next card may cost if some would cost too much, and tells you to take one back if none can be laid. Only the hint knows whether a whole answer can be finished.
- **Bowing out** ends an exchange. The other dancer wins one applause for each card laid in it. You regain 8 stamina and they regain 4, up to 20, and you both draw.
- **After you bow out,** one sentence tells you what you missed: the answer that you had, the cheapest one if all were too dear, or that you had none. It's the answer that Hint would have laid, from the cards and stamina that you had before you rested and drew, whatever you had laid. It comes with the news, costs nothing, and stays until you go on. It isn't saved, so a reload or a visit to the first screen drops it. Nothing is said of a rival's bow.
- **An evening** is six exchanges, and a seventh if it's tied. The rival opens the first, and then you alternate. An opening is any one to three cards, and its dancer can't bow out instead.
- **No rival gives up the evening** while they can afford an answer. Q'inti and Atuq answer whenever they can. Kuntur may bow out to save strength or to win, but if a bow would lose it the evening at once, it dances, however far behind it is.
- **The solo** strings together the winner's unanswered sequences. If it's yours, you can take over and improvise. It can be seen from the first screen until you start another evening.

Cards run from 1 to 9, and each dancer draws from shuffled packs of their own, with three of each.

The browser saves one evening after every move, and an unfinished one is given up only after a question. If you play on in another tab, the one that you left goes back to the first screen, from where you can continue. A browser that crashes may lose its last minute of moves and spent hints.

## Playing a friend

**Play a friend** asks for two names. Spaces around a name are dropped, and a blank one becomes "Dancer 1" or "Dancer 2". A name may have up to 10 characters, counted as a reader sees them, and the two have to differ in more than case. Names that only look alike are accepted, and case is compared without Turkish's special rules.

- **The rules are the same.** The first dancer takes the rival's place and cards, on the right, and opens. The second takes yours, on the left. Nobody moves for either.
- **Every turn begins covered,** until its dancer presses **Show Sol's hand**. Until then nothing can be laid, hinted, danced or conceded. A held key, or the second half of a double click or a double tap, doesn't uncover it. The hand goes as soon as its dancer dances or bows out, and so does the sound of the cards that they laid. Each card does sound as it's laid, so turn sound off if your friend has a good ear.
- **Each has three hints** for the evening, including any tiebreak. The first press in a turn spends one, whatever it finds, and further presses in that turn are free. The prompt's advice is always free, and so are hints against a rival.
- **What a friend missed is as secret as their hand,** since they keep those cards, and even "no answer" says something of them. So it waits until they next show their hand, where it begins "When you bowed out", and it goes when they lay a card or bow out again. Covering the turn only hides it, but a reload or a visit to the first screen drops it, even unread. After the evening's last bow there's nothing left to hide, so it comes with the news, and uses their name. It spends no hint.
- **It's the one saved evening,** from the moment that it begins. However you leave and come back, the turn is covered again with nothing laid. That includes whenever the browser hides the page, as it does for another tab, but not when its window only loses the focus. A hint is saved before it's given, and counts as playing on in that tab. If the browser has the evening but can't save the hint, it's neither given nor spent, since a reload would win it back.
- **Either winner** can take over the solo, and earns no star. **Rematch** swaps your places, with a new deal and three hints each.

## What's proved

The proofs are about the game's rules, in site/src/rules. Friends play through the same rules, with the first friend in the rival's place. The proofs have two limits:

- **The page is only tested.** That includes asking each rule at the right moment and about the right dancer, putting its answer into words, and bringing back a saved evening.
- **Most rules aren't proved to finish.** Playing a move and finding the hint's cards always end without a crash, if the browser has enough stack for the search. What's said of the others holds whenever they do finish.

**Moves**

- An answer is accepted exactly when it's valid, is in the dancer's hand and is affordable, and the evening isn't over. A refused move changes nothing.
- A dance takes exactly its differences from its dancer's stamina, passes the turn, and doesn't touch the other dancer. The danced cards leave the hand, and no others do.
- Bowing out restores 8 stamina to whoever bowed and 4 to the other, up to 20, and both keep every card. The exchange joins the past ones, and the dancer who didn't open it opens the next.
- After either move, a dancer draws as many cards as the rule says, and they're the next in that dancer's own pile. Each pack has three of every card.

**The evening**

- The rival opens first. An exchange gives one applause for each card laid in it to the dancer who didn't bow out, and none to the other.
- There's a winner exactly when at least six exchanges are over and the applause is unequal, and it's the dancer with more. The solo is their unanswered sequences, in order.
- Until then, the dancer whose turn it is always has a move.
- There's a seventh exchange only after a tie, and it always gives a winner. No evening takes more than 63 moves.

**The hint and the prompt**

- The hint picks separate cards of your hand that make a valid answer, and no valid answer in that hand is cheaper. It picks nothing only when there is none.
- If the hint finds its answer affordable, that answer is accepted. Otherwise no answer would be, and you can bow out.
- The prompt tells you to dance exactly when your answer would be accepted, and never urges you on once you've overspent.
- It says that you can add "any card", with no limit on the cost, only if you can afford every card that you have left.
- If it tells you to take a card back, no answer that begins with the cards you've laid would be accepted.

**What you missed**

- The rule finds that you had an answer exactly when one would have been accepted. In that case, the one that it names would have been.
- It names an answer exactly when your hand held a valid one, even one that you couldn't afford. It's the hint's answer, and none in your hand was cheaper.
- It goes by the cards and stamina that you have when it's asked, and changes no card, stamina or applause. That it's asked before you rest and draw is only tested.

**Friends**

- A friend is allowed a hint exactly when they've already had one on this turn, or have spent fewer than three. Only the first in a turn is spent, and it never comes out of the other friend's three.
- The rule for saving never lets an older tab undo a spent hint, unless it finds the save damaged. Telling a damaged save from a good one is only tested. So is that saving keeps your moves and hints at all.

Nothing is proved about keeping a hand hidden, since the page does that.

**The rivals**

- On their turn, any move that a rival chooses is accepted.
- You never win the evening by the move of a rival who could afford an answer.
- Atuq answers whenever an answer is affordable, and no answer would have cost less. Atuq's openings needn't be the cheapest.
- No rival's move depends on which cards you hold, or on either pile.

## What's only tested

- Everything on the page. The proofs stop at which advice, verdict or cards are chosen, so the sentences, the figures in them and the buttons' forecasts are only tested. So is calling a step up a rise, and a step down a fall. Page tests read back the board, the gauges, the sash, the prompts and the result. They compare what Hint lays and says with trying every answer, on about a hundred hands.
- What you missed. Tests bow out of those same hands, and compare the sentence with trying every answer and with what Hint laid. Others read back when it comes and goes, against a rival and between friends, and that it's in the status that a screen reader follows. After every event of every page test, it mustn't be showing while a hand that's still in play is covered.
- Enter. After drawn clicks and key presses it has to dance exactly the cards that are laid, once.
- The layout. Crowded turns, with and without what was missed, and both solos are measured at the two smallest sizes and at about twenty larger ones. Nothing that you need may be off the screen, and on a touch screen the cards and the buttons beside them are 44 pixels each way. test/fit.mjs also tries eleven screens at some 200 sizes, on both sides of each change in the style sheets, with a mouse and with touch. That's with one set of typefaces, and no real phone has been tried.
- Larger fonts. test/fonts.mjs tries those screens, the first screen, the dialogs and the warning in the same way, with fonts of 20 and 24 pixels. Nothing may scroll sideways or lie off the page, and words have to stay large, apart and in their place.
- Contrast. test/contrast.mjs measures pictures of the screens, in the page's own colors and in Chromium's light and dark contrast themes. Words and figures need 4.5 to 1, and lines, arrows and icons 3 to 1. That leaves out disabled buttons and cards, and no system's real theme has been tried.
- Saving. Tests leave whole evenings after every move and come back, and take random steps in two tabs, which must lose no saved move. They also try a damaged save and a full store. After every event of every page test, the tab's own list of moves has to replay to the evening on the screen. One save and one shuffle are written out in tests, so that a change to either is noticed.
- Friends. Tests play a whole evening, and read back the names, hands, hints and solo. While a hand is covered none of its cards may be in the page, and the same moves have to look the same with other cards in both hands. They try held keys, double clicks and double taps on the cover, random steps in two tabs, which must give each friend exactly three hints, and the layout with the names WWWWWWWWWW and MMMMMMMMMM. The rules for names are only tested too. No screen reader has been tried.
- That a rival always comes to a choice, without a panic, and that each beats a thrifty player more often than the one before. Also what Q'inti's card says: she adds any kind of step, and answers whenever she can afford to. That Kuntur still bows out to save strength, or to win, is tested on three examples.
- That a pile begins with a whole pack. Also that the packs are shuffled, and differently for each dancer and each evening.
- Sound. test/sound.mjs plays the built page in Chromium, and measures what goes to the speakers. With sound on, each card of a dance is heard at its pitch. With sound off, no note is started through a dance and its reply, and turning it off stops a note that's ringing. No more of the solo is played in the ten seconds after you leave it, and a friend's laid cards stop ringing when they bow out. Nobody has listened to how it sounds.

## The code

In site/src, rules/ has the game with no page in it, game.stet and solo.stet have the state, views/ has the screens, and art/ has the drawings.

It uses Stet's look, icons, dialog and shortcuts. These parts might have fitted, and were left out:

- **extra/sortable:** a sequence is built a card at a time, and each card's price depends on the one before, so cards are laid by a click and not dragged into order.
- **extra/data_table:** the record of the exchanges is a woven sash of six or seven small pictures, and there's no table.
- **toasts and tooltips:** news stays in the prompt until you act on it, and costs are written on the cards and buttons, where a finger can find them too.
