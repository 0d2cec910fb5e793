# Reviews

## 9 January 2027, at aa3957c

I built the page and drove it in Chromium, beside a model of the rules that I wrote for this review.

- All eighteen pars, hints at the largest tables, and Shuffle at each par with seven gifts awake.
- 1,560 random steps at four parties: exchanges, Undo, Redo, Restart, hints, good and bad shared games,
  sharing, reloads, Back and Forward. Each was compared with the model, and none differed. Where Back or
  Forward crossed to another load of the page, this reloaded first, so it leaves out the bug below.
- Odd titles through Share my game, odd addresses, and shared games of 5,000 and 200,000 exchanges.
- Typing a title with an input method, in its middle and with a key held, and 230 Undos of a plan.
- Pressing things twice, a hint's cost across two tabs, a browser that refuses storage, and 360 by 640.
- Replacing a kept game, and trying to get it back.

Only Chromium was tried, with no screen reader.

### Bugs

**1. Back brings up an out-of-date game, and playing in it loses the later exchanges.**

Input, in one tab of a new browser:

1. Open `?party=1`, and exchange Ada then Bo.
2. Go to the front page by the address bar or a bookmark. It opens party 1, with that exchange.
3. Exchange Ada then Bo three more times, which makes 4.
4. Press the browser's Back.
5. Exchange Ada then Bo, and reload.

Right answer: 4 exchanges after Back, and 5 at the end. README.md says "A game that you come back to is
the one that you left" and "An exchange is kept as soon as it's made". Its only exception that comes near
is for two tabs, and there's one here. A reload straight after step 4 does show 4, at the same address.

What it did: Back showed 1 exchange, with Redo disabled and no notice. At the end there were 2, and the
three from step 3 were gone for good.

Asking a friend leads to it too. At party 16, exchange Ada then Dev. Paste the friend's answer,
`?party=shared-16#ad-ab`, into the same tab, and exchange Ada then Bo twice, which makes 4. Back shows
1 exchange, and just pressing Hint there loses the game of 4.

### For the owner to decide

- **Playing in a friend's game replaces your own, with no warning there and no way back.** README.md and
  How to play say so, but Hint and Restart count as playing. Make three exchanges at party 16, open
  `?party=shared-16#ad`, and press Hint. The page still says "A friend got this far", but `?party=16` now
  has the friend's one exchange in place of your three. Restart there leaves you with neither game.
- **A shared link always opens the friend's position, however far you've played on from it.** Open
  `?party=shared-4#ab`, make three exchanges, and follow the link again. It shows 1 exchange, and so does
  choosing party 4 from Parties. Nothing says that your game of 4 is kept, and the next move replaces it.
- **The first Undo in a shared game moves the buttons.** The welcome goes, and Undo jumps up by 43 pixels,
  on a desktop and on a phone. At `?party=shared-16#ad-ba`, two presses on one spot undo only once.
- **A surprise party's stars aren't kept.** That looks deliberate, but the top of README.md says that stars
  are kept, and its rules make no exception.

## 9 January 2027, a second look, at 7122aac

I drove the released page in Chromium, and looked where the review above didn't.

- 2,100 random steps among 102 hosted parties, beside a model that I wrote, with runs cut short. They took
  in Play it, titles, Your parties and its order and stars, Remove, hints and their cost, and the limit of
  twenty games. None differed.
- All eighteen parties won in turn by keyboard, and the counts of solutions in the tips of parties 11 and 12.
- Stars across Back, a frozen tab and a restart of the browser. Full storage, and damaged stars.
- Shortcuts behind dialogs and with modifiers, double presses on Remove and on a party in the list, bursts
  of presses in a slowed planner, and the planner's Undo across Play it, Back and a reload.
- Dates from year 0 to 9999, the day's party in two far time zones, extra parameters in an address, and a
  script that's slow to load.
- Forecasts at hosted tables where both runners lap, dark mode, forced colors, 320 by 568, phones on their
  side, and large text.

Only Chromium was tried, with no screen reader.

### Bugs

I found no new one. Bug 1 above is still there: Back showed 1 exchange in place of 4.

### For the owner to decide

- **Nothing warns that a game or a hosted party couldn't be saved.** With the browser's storage full, plan
  a party, press Play it and win. It's in Your parties, and after a reload it's gone, with its stars.
  Exchanges are lost as quietly. README.md allows the loss, but a numbered party's stars do get a warning,
  "Your changes couldn't be saved on this device."
- **Remove and Restart take one press, and can't be taken back.** Remove forgets a party that you designed,
  and its stars, and after that only its address brings the party back. Restart is next to Hint, and
  leaves nothing for Undo or Redo.
- **Hint in a forgotten tab wipes out the game in another.** Open party 16 in two tabs, make three exchanges
  in the second, and press Hint in the first. Reload the second, and it has 0 exchanges. README.md says
  that the later change is kept, but a player may not think of a hint as a change.
- **Another link to your own party renames it.** Play `?plan=tea_time-1850-5180&title=Mine`, then open
  `?party=hosted-tea_time-1850-5180` and press Hint. Your parties now has "A party for you", and not "Mine".
  That follows README.md's rule on titles.
- **Surprises push out the party of the day.** Make an exchange at today's party, and then one at each of
  twenty surprises. Today's game is dropped with no notice, for games that no list leads back to.
- **Large text doesn't fit a small phone.** At 360 by 640, with the browser's text at 24 pixels in place
  of 16, party 18 is 405 pixels wide and its planner 455. Hint and Shuffle run off the side, as pale words
  on white. A narrower font than the one that I had may fare better.
