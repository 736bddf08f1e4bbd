# Reviews

## 9 January 2027, at ce377f6

I found no wrong length, pay or draw. I found two small bugs, both in saving.

### What I tried

All of it was on the released page, in headless Chromium.

- **Random play against a model of my own,** which took its lengths from the almanac: three whole games,
  and part of a fourth that gave up 514 drawn-on surveys for another rod. That was about 34,000 orders
  and waits, with 1,000 reloads. The purse, the parties, the steps, the Draw button and "Paid" always
  agreed, and so did "While you were away" in the whole games. No honest save was refused.
- **Drawing** by slow and double clicks, double taps and the keyboard, at 320, 360, 740 and 1280 pixels
  wide, and from two windows at once. Then starting afresh with the other window open.
- **Saves** that were edited, cut short, from the last version, or opened by it. Full storage, and a
  browser that's closed or killed.
- **Time:** the clock set forward and back, 400 days away, and the whole foot-rod round away, which
  took 7 seconds to add up. I also looked at the pegs at the closest zoom.

### Bugs

**1. If the browser is killed, the last orders are lost without a word.**

- Input: in a new game, send to The Teeth and wait 9 seconds. Hire Miss Anning, and send to Wreckers'
  Bight. 40 seconds later, kill the browser with SIGKILL, as a crash would. Open the game again.
- Right answer: two surveyors, Wreckers' Bight measured, and £353 2s 5¾d. README.md says "Every order is
  saved at once", and that's what a browser that was closed properly comes back to.
- What it did: one surveyor, "Not yet surveyed", and £222 18s 5½d. It did the same when killed after 1
  and 20 seconds, but not after 70. In a late game, a draw of £703 and a hire were undone in the same
  way. The books still balance, so the loss is the orders and the work that they'd have brought while
  the player was away.

**2. A tab that's left open over an update says that the next order will be saved, and it isn't.**

- Input: leave the game open in one tab. In another, open a later release that saves a game which this
  one can't read. Back in the first tab, send to The Teeth. For the later release I served this one under
  another script name, and changed its save's kit from `shoes` to `balloons`.
- Right answer: the tab does what it says. It warns "Your next order will replace it with this one", and
  README.md says that the next order moves the unreadable save to `game.unread`.
- What it did: it took the order, replaced nothing and made no `game.unread`. It showed "Your changes
  couldn't be saved on this device" beside the first warning, which stayed. What was played there was
  gone on reloading. The newer save is unharmed, so the owner may prefer this to what was promised.
- The last release does the same when this one draws pay, so players can meet it now. With only one
  release about, the order does replace the save.

### For the owner to decide

- **Going back a release puts aside any game with pay drawn ahead.** I drew £703 in a late game and
  opened it with the last release, which warned and began a new game. After one order there, this
  release had the new game too. The page can't bring the old one back. A save with nothing drawn loaded.
- **A survey can show "Paid £222 18s 5½d" and bring "+£0".** Draw £327 on a half-mile survey of The Teeth,
  recall it, and survey there with the mile rod. The money adds up and the panel says why, but the list
  then offers "About £196" for a survey that would bring £91. This is README.md's open question.
- **The waiting can be skipped,** as README.md says. Setting the clock forward and back finished a
  survey at once. A save that was edited to have drawn for 152,623 steps not yet taken also loaded.
  Neither earns more than the shore holds.
