# Reviews

## 9 January 2027, at aa3957c

I built the page and drove it in Chromium, beside a model of the rules that I wrote for this review.

- All eighteen pars, hints at the largest tables, and Shuffle at each par with seven gifts awake.
- 1,560 random steps at four parties: exchanges, Undo, Redo, Restart, hints, good and bad shared games,
  sharing, reloads, Back and Forward. Each was compared with the model, and none differed. Where Back or
  Forward crossed to another load of the page, this reloaded first, so it leaves out the bug below.
- Odd titles through Share my game, odd addresses, and shared games of 5,000 and 200,000 exchanges.
- Typing a title with an input method, in its middle and with a key held, and 230 Undos of a plan.
- Pressing things twice, a hint's cost across two tabs, a browser that refuses storage, and 360 by 640.
- Replacing a kept game, and trying to get it back.

Only Chromium was tried, with no screen reader.

### Bugs

**1. Back brings up an out-of-date game, and playing in it loses the later exchanges.**

Input, in one tab of a new browser:

1. Open `?party=1`, and exchange Ada then Bo.
2. Go to the front page by the address bar or a bookmark. It opens party 1, with that exchange.
3. Exchange Ada then Bo three more times, which makes 4.
4. Press the browser's Back.
5. Exchange Ada then Bo, and reload.

Right answer: 4 exchanges after Back, and 5 at the end. README.md says "A game that you come back to is
the one that you left" and "An exchange is kept as soon as it's made". Its only exception that comes near
is for two tabs, and there's one here. A reload straight after step 4 does show 4, at the same address.

What it did: Back showed 1 exchange, with Redo disabled and no notice. At the end there were 2, and the
three from step 3 were gone for good.

Asking a friend leads to it too. At party 16, exchange Ada then Dev. Paste the friend's answer,
`?party=shared-16#ad-ab`, into the same tab, and exchange Ada then Bo twice, which makes 4. Back shows
1 exchange, and just pressing Hint there loses the game of 4.

### For the owner to decide

- **Playing in a friend's game replaces your own, with no warning there and no way back.** README.md and
  How to play say so, but Hint and Restart count as playing. Make three exchanges at party 16, open
  `?party=shared-16#ad`, and press Hint. The page still says "A friend got this far", but `?party=16` now
  has the friend's one exchange in place of your three. Restart there leaves you with neither game.
- **A shared link always opens the friend's position, however far you've played on from it.** Open
  `?party=shared-4#ab`, make three exchanges, and follow the link again. It shows 1 exchange, and so does
  choosing party 4 from Parties. Nothing says that your game of 4 is kept, and the next move replaces it.
- **The first Undo in a shared game moves the buttons.** The welcome goes, and Undo jumps up by 43 pixels,
  on a desktop and on a phone. At `?party=shared-16#ad-ba`, two presses on one spot undo only once.
- **A surprise party's stars aren't kept.** That looks deliberate, but the top of README.md says that stars
  are kept, and its rules make no exception.
