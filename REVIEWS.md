# Reviews

## 9 January 2027, at ce377f6

I found no wrong length, pay or draw. I found two small bugs, both in saving.

### What I tried

All of it was on the released page, in headless Chromium.

- **Random play against a model of my own,** which took its lengths from the almanac: three whole games,
  and part of a fourth that gave up 514 drawn-on surveys for another rod. That was about 34,000 orders
  and waits, with 1,000 reloads. The purse, the parties, the steps, the Draw button and "Paid" always
  agreed, and so did "While you were away" in the whole games. No honest save was refused.
- **Drawing** by slow and double clicks, double taps and the keyboard, at 320, 360, 740 and 1280 pixels
  wide, and from two windows at once. Then starting afresh with the other window open.
- **Saves** that were edited, cut short, from the last version, or opened by it. Full storage, and a
  browser that's closed or killed.
- **Time:** the clock set forward and back, 400 days away, and the whole foot-rod round away, which
  took 7 seconds to add up. I also looked at the pegs at the closest zoom.

### Bugs

**1. If the browser is killed, the last orders are lost without a word.**

- Input: in a new game, send to The Teeth and wait 9 seconds. Hire Miss Anning, and send to Wreckers'
  Bight. 40 seconds later, kill the browser with SIGKILL, as a crash would. Open the game again.
- Right answer: two surveyors, Wreckers' Bight measured, and £353 2s 5¾d. README.md says "Every order is
  saved at once", and that's what a browser that was closed properly comes back to.
- What it did: one surveyor, "Not yet surveyed", and £222 18s 5½d. It did the same when killed after 1
  and 20 seconds, but not after 70. In a late game, a draw of £703 and a hire were undone in the same
  way. The books still balance, so the loss is the orders and the work that they'd have brought while
  the player was away.

**2. A tab that's left open over an update says that the next order will be saved, and it isn't.**

- Input: leave the game open in one tab. In another, open a later release that saves a game which this
  one can't read. Back in the first tab, send to The Teeth. For the later release I served this one under
  another script name, and changed its save's kit from `shoes` to `balloons`.
- Right answer: the tab does what it says. It warns "Your next order will replace it with this one", and
  README.md says that the next order moves the unreadable save to `game.unread`.
- What it did: it took the order, replaced nothing and made no `game.unread`. It showed "Your changes
  couldn't be saved on this device" beside the first warning, which stayed. What was played there was
  gone on reloading. The newer save is unharmed, so the owner may prefer this to what was promised.
- The last release does the same when this one draws pay, so players can meet it now. With only one
  release about, the order does replace the save.

### For the owner to decide

- **Going back a release puts aside any game with pay drawn ahead.** I drew £703 in a late game and
  opened it with the last release, which warned and began a new game. After one order there, this
  release had the new game too. The page can't bring the old one back. A save with nothing drawn loaded.
- **A survey can show "Paid £222 18s 5½d" and bring "+£0".** Draw £327 on a half-mile survey of The Teeth,
  recall it, and survey there with the mile rod. The money adds up and the panel says why, but the list
  then offers "About £196" for a survey that would bring £91. This is README.md's open question.
- **The waiting can be skipped,** as README.md says. Setting the clock forward and back finished a
  survey at once. A save that was edited to have drawn for 152,623 steps not yet taken also loaded.
  Neither earns more than the shore holds.

## 9 January 2027, a second look, at 391fd67

I looked where the first review didn't: the geometry, the chart, the graphs and the field book. I found
no wrong length or pay. I found two small bugs, both in the chart, and neither loses anything.

### What I tried

The page was the released one, in headless Chromium. Phones were emulated.

- **The geometry.** I built all 33 million pieces of the shore from its rule, and walked them with a
  plain search of my own. All 130 lengths in the almanac agreed to the inch, and so did its 320 milestones.
- **The shore at every zoom.** I zoomed right in at 13 places. In 78 views, every drawn corner was on
  my shore, and 19,000 sampled pixels were rightly land or sea. README.md's loops do no harm that I
  could see: the largest looks like a closed cove, and they hold about 0.2% of the foot rod's steps.
- **Graphs and reports,** in 25 made-up saves with rods skipped or used out of order. The dots, tips,
  captions, guessed pay and latest reports agreed with my own sums. The field book showed all 120 reports,
  and sorted by each column.
- **Hands:** double clicks on Send and on the panel's orders as the layout shifts, a held Enter, taps
  all round the shore, and 250 random pinches, wheels, zooms and resizes.
- **The browser:** Back after playing in another tab, a frozen tab, blocked storage, a graphics reset,
  and starting afresh while time away is added up.

### Bugs

**1. On a phone, a tap right on one stretch's shore can select another stretch.**

- Input: open a new game at 390 × 664, with touch. When the chart has settled, tap the page at
  (137, 348). That's on the shore of Devil's Stair, about 20 pixels clear of any name.
- Right answer: Devil's Stair is selected, as it is by a tap on that bit of shore at 1366 × 657.
- What it did: it selected Rattle Bank, so the panel's orders are then for that. Likewise (296, 265), on
  Long Strand, selected Wreckers' Bight, and (197, 183), on Loch Dreich, selected Giant's Marbles.
- I tapped 17 places along each stretch. Seven were wrong on Long Strand, six on Devil's Stair, five on
  Loch Dreich and two on Rattle Bank. It was much the same at 360 × 640, and none was wrong at 1366 × 657.

**2. After the browser's graphics are reset, the island is gone from the chart.**

- Input: open a new game, and let the chart settle. Restart Chromium's GPU process, as a fault in a
  graphics driver would. I sent the DevTools command `Browser.crashGpuProcess`.
- Right answer: the island is drawn again, as the rest of the page is. The browser gives the canvas back
  by itself, and an idle game is left open for hours.
- What it did: a minute later there was still no land or shore, only names, flags and survey lines on
  open sea. In a later game, an arrow key then left two copies of them all, side by side. Zooming brought
  the island back.

### For the owner to decide

- **Time away takes longer to add up if the chart was watching a party.** The whole foot-rod round took
  7 seconds from the view of the island, and 13 while watching. On a phone with the processor slowed
  four times, it took 27 and 44, where README.md says half a minute. No order can be given meanwhile.
- **A longer rod's line is wiped as its survey ends.** On The Teeth, use the half-mile rod after the
  quarter-mile and the furlong. "Latest report" is then the half-mile's, but the chart goes back to the
  other two, as its legend says. That survey is offered as "about 0 pence".
