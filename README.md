# Answer and Add a Step

A card duel after the scissor dance contests of the Andes. Echo the rises, falls and repeats of your rival's cards with any numbers of your own, and then add one more. There are three rivals, and whoever has the most applause at the end of the evening dances a closing solo.

Click cards to lay them, click one again to take it back, and press **Dance**, or **Bow out**. **Hint** lays your cheapest answer. By keyboard, 1 to 9 lay a card, Backspace takes one back, Enter dances, H hints and B bows out.

It's a page of HTML and SVG, written in Stet. Stet's pages are experimental, and this one has been tried only in Chromium.

    stet run --watch    # serves the page
    stet test           # runs the tests
    stet prove          # proves the claims

## The rules

- **An answer** is valid exactly when it matches every rise, fall and repeat of the last sequence, and is one card longer.
- **Each step costs stamina:** the exact difference between its two cards. You start with 20, and can't spend more than you have.
- **Stamina sets the draw.** After dancing, you draw one card and another for every 5 stamina left, up to a hand of 8.
- **The hint** finds the cheapest valid answer in your hand. It says so if there's none, or if you can't afford it.
- **Bowing out** ends an exchange. The other dancer wins one applause for each card laid in it. You regain 8 stamina and they regain 4, up to 20, and you both draw.
- **An evening** is six exchanges, and a seventh if it's tied. The rival opens the first, and then you alternate. An opening is any one to three cards, and its dancer can't bow out instead.
- **The solo** strings together the winner's unanswered sequences. If it's yours, you can take over and improvise.

Cards run from 1 to 9, and each dancer draws from shuffled packs of their own, with three of each. The browser saves one evening after every move. If two tabs are playing, it keeps the one that moved last.

## What's proved

These hold of the code in site/src/rules, for every call that returns.

- An answer is accepted exactly when it's valid, is in the dancer's hand and is affordable, and the evening isn't over. A refused move changes nothing. The rivals' moves go through the same function as yours.
- A dance takes exactly its differences from its dancer's stamina, leaves their hand the size that the draw rule says, and doesn't touch the other dancer. No card is lost in a dance that wasn't danced.
- The hint's search gives a valid answer from the hand, and no valid answer in that hand is cheaper. It finds nothing only when there is none.
- Bowing out gives the other dancer that exchange's applause, takes none from you, and restores 8 and 4 stamina, up to 20.
- There's a winner exactly when at least six exchanges are over and the applause is unequal, and it's the dancer with more.
- Until then, the dancer whose turn it is always has a move.

## What's only tested

- Counting an exchange's applause, who opens, the packs, the solo, and saving.
- The rivals: that they propose only legal moves, that hidden cards don't change their choices, and that each beats a thrifty player more often than the one before.
- Everything on the page, including laying the hint's cards. Page tests read back the board, the gauges, the sash, the prompts and the result, and check the layout at four sizes.
- Sound is tested only to play without an error. Nobody has listened to it.

## The code

In site/src, rules/ has the game with no page in it, game.stet and solo.stet have the state, views/ has the screens, and art/ has the drawings.

It uses Stet's look, icons, dialog and shortcuts. These parts might have fitted, and were left out:

- **extra/sortable:** a sequence is built a card at a time, and each card's price depends on the one before, so cards are laid by a click and not dragged into order.
- **extra/data_table:** the record of the exchanges is a woven sash of six or seven small pictures, and there's no table.
- **toasts and tooltips:** news stays in the prompt until you act on it, and costs are written on the cards and buttons, where a finger can find them too.
