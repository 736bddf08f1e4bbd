# Paid by the Mile

An idle game about the coastline paradox. The Admiralty has agreed to pay £66 for every new mile of
an island's coast, and has said nothing about the length of your measuring rod.

    stet run --watch    # serves it at http://127.0.0.1:8080
    stet release        # writes the site to site/dist

It's written in Stet, whose pages are experimental. It has been tried only in Chromium.

## How to play

- **Send** a surveyor to one of the ten stretches. The chart follows them, and draws their steps in
  red over the last rod's in blue. You're paid when they reach the end.
- **Draw** the pay that a survey's steps have earned already, if you can't wait for the end.
- **Help** a survey that's under way, and it goes faster. You can put everyone on the best shore.
- **Read the graphs.** A line that climbs will go on paying, and a flat one won't. The dashes are a
  guess from the line alone, and some shores change their nature as the rods get shorter. Point
  or Tab to a dot for its length.
- **Buy** shorter rods, from a mile down to a foot, and more surveyors, quicker kit and a clerk.
- **Drag, scroll or pinch** the chart, or use the arrow keys, + and −. It zooms to single rocks.
- **Tap or click** a name's lettering to select its stretch. Anywhere else selects the nearest shore
  within 30 pixels, or with none that near, a name that's just beside it.
- **Leave it.** The game is saved in the browser, and work goes on while the page is closed. The
  first rods take seconds, and the last takes the whole staff about an hour.

## Parties

A survey under way has a party: its leader, who was sent first, and any number of helpers. They share
one rod and one line of pegs, and a party of n walks n times as fast as one surveyor. Joining and
leaving cost nothing, and lose no part of a step.

- **Add a helper** in the panel, or **Help** in the list, brings someone. **Release a helper** makes
  the one who joined last idle. **Recall** makes them all idle, as the survey's end does, and
  **Carry on** sends one.
- **Who goes** is the idle surveyor who was hired first. If nobody is idle, an order borrows the helper
  who joined last from the largest party on another stretch, or the first in the list of those that
  are equal. A leader is never borrowed. The panel says beforehand who would go, and from where.
- **The clerk** first begins surveys. Then he adds those still idle, one at a time, to the smallest
  party, or the first in the list of those that are equal. He never borrows or releases anyone.
- **The time left** of a survey under way goes by its party's pace. Any other time is for one surveyor.
- **Twelve surveyors** can be hired. The last four need the foot rod.

## What a survey will bring

While a survey's whole steps come to no more than the length that the graph suggests for its rod,
the panel gives the graph's guess at the pay and the time left. **The page has no estimate beyond
that point.** It gives no time, and says "Already longer than the graph suggested. It will pay at
least £260."

- The sum is the pay for the whole steps so far, less the record, rounded down to its largest coin.
  If it's under a penny, the second sentence is left out.
- A recalled survey reads the same while its own rod is chosen, and any other rod gets the graph's
  usual guess. Setting out with another rod gives up the survey, and whatever of its sum hasn't been drawn.
- A stretch with only the old chart's point has no guess to outrun, and shows no sum.

## Drawing pay

The panel of an unfinished survey has a button such as **Draw £703**, rounded down to its largest coin.
So has a recalled survey's, while its own rod is chosen.

- It puts in the purse exactly what the whole steps so far have earned, less what's been drawn
  already. There's no fee. With under a penny to draw, it reads "Draw pay" and is disabled.
- The panel then gives the total, as in "£703 10s 11¾d drawn so far."
- When the survey ends, the purse gets the rest. The row's "+£" and "While you were away" give that rest.
- The report's "Paid", the graph's guess and "at least" are for the whole survey. The field book's
  "Earned" counts what's been drawn.
- The record, the graph and the coastline change only when a survey ends. The clerk never draws.
- **What's been drawn stays with the stretch if the survey is given up** for another rod. The purse
  keeps it, and it comes out of the next pay there, and the next if that's too small. So no inch is
  paid for twice. The panel says so, before and after.

## The rules

The proofs are about one game, played from a new firm. Two gaps are shared by every rule below:

- **The page is only tested.** That's all that it shows or draws, that each button gives the order and
  the price that it names, and that it hands the game the right time. So are the graphs' forecasts, the
  camera, what a tap selects, saving, outlasting a crash, and sharing a game between tabs and releases.
  Of the lettering on the canvas, only the stretches' names are checked.
- **Finding the next peg is only tested,** though for every step of every rod on the island. So it isn't
  proved that a peg is on the shore, one rod from the last, at the first place that the rod meets, or
  that a survey ever ends. The proofs on lengths and pay count the steps that this finds.

| Rule | Proved | Also only tested |
|-|-|-|
| The shore is the same at every zoom and on every visit. | No zoom or view moves a corner of the shore. The corners run in order, and the stretches join up. A rod finds the same length of a stretch every time. | That no corner which should show is left out, at six zooms. That a change to the code leaves every length as it was. |
| A length is the whole rod steps plus the final gap. | The steps are those of one whole walk from the start, whoever joined, left or was recalled. The gap is from the last peg to the end, rounded down to an inch, and is shorter than the rod. | |
| A survey earns only its excess over the record. | It earns a farthing for each inch over the longest length reported so far, counting the old chart's. When it ends, the purse gets that pay less what's been drawn on the stretch, and never less than nothing. A rod is reported on a stretch only once. | |
| Nothing is drawn for a step that hasn't been taken, and no inch is paid for twice. | A draw brings just what the whole steps have earned, less what's been drawn. It's refused only when that's under a penny. What's been drawn still counts if the survey is given up. Neither work nor the clerk draws anything. | |
| Drawing changes no survey. | It changes no pegs, party, progress, report or record. A refused draw changes nothing. | That the surveys then end when they would have. |
| A finished survey pays no less than any "at least" that was shown for it. | That sum is all that the whole steps have earned. It never falls while the survey keeps its pegs, and the report's pay is never less. Both include what's been drawn already. | |
| No time is given for a survey that has outrun its graph. | The guess gives way to "at least" just when the whole steps come to more than the graph suggests. Until then, the steps left are counted to the graph's length. | |
| An order does what was asked, and nothing else. | Sending puts one surveyor on the stretch with the chosen rod. A recalled survey is carried on if the rod is the same, and otherwise its pegs are pulled up. Adding a helper, releasing the last to join, and recalling everyone all keep the survey's progress. None of these touches the money, or another stretch except to borrow. A purchase brings just the next rod, surveyor, kit or clerk, and each rod is shorter and each kit quicker than the last. | That these orders can't be given while time away is being added up. |
| No sensible order is refused. | Sending is refused only if the stretch is manned, the rod is used or not owned, or there's nobody to go. Help is refused only if there's no party or nobody to go. A purchase is refused only if it's sold out, too dear or needs a shorter rod. A refused order changes nothing. | |
| An order takes someone who's idle, or else borrows a helper. | It takes the one that "Who goes" names, under Parties above. Nobody else moves, and no leader is borrowed or released. | |
| The firm is honest. | The purse plus what's been spent is just the pay for the records' growth, plus what's been drawn ahead. The firm is never in debt, and has paid the listed price for all that it owns. Whoever is out has been hired, has one of the firm's rods, and is in just one party. | The price list itself. |
| Work goes by the clock. | With no clerk on duty, each member of a party works for just the time that passes, at the firm's pace. With one, a survey that was under way and still is gets at least its first party's work, and at most its last's. Either way, a recalled survey stands still, the whole staff takes no more steps than it had time for, and work buys nothing. | With a clerk on duty, just when his surveys and helpers start, and when a survey ends. That time away comes to the same as time spent watching. |
| The clerk only finds work for idle hands. | He does nothing unless he's hired and on duty. He begins surveys only with the shortest rod, and never on a stretch that has an unfinished one. He adds helpers only when there's nothing left to begin, and takes nobody from a party. When he looks, he leaves nobody idle who could begin or help a survey. | That he looks each second, which stretch he begins, and that each helper goes to the smallest party. |
| You can't spend your way into a dead end. | Whatever you've bought, you can afford the next rod once your shortest has been all the way round. This takes each rod's lengths from a fixed table, the almanac. | That the almanac has the lengths which the rods really find. |
| The contract ends when the foot rod has been all the way round. | It counts as finished just when every stretch has been measured with that rod. | |

parties.tests has a slow model of parties, the clerk and drawing, which the game is compared with on
generated orders.

### Saved games

The proofs start from a new firm. A saved game is **checked each time it's loaded**, and one that
fails is put aside for a new game:

- It has to keep the rules above on money, prices, surveyors and rods.
- Its reports and its old chart have to match the almanac, which has each rod's length of each stretch.
- What's been drawn has to be the pay for whole steps that one of the firm's rods has room for there.
  They may have been a given-up survey's, so it isn't checked that they were taken.
- Each unfinished survey is walked again from the almanac's last milestone, and has to come to the
  same peg. That's under 10,000 steps a stretch.

That these last three checks pass honest games and refuse edited ones is only tested. The saved clock
can't be checked, so an edit can still skip the waiting.

Every order is saved at once, and **any order, purchase, draw or fresh start that's two seconds old
outlasts a killed browser.** A crash can take back the last minute of the browser's ordinary storage,
so each order also copies the save to a spare in IndexedDB. On opening, the page puts the spare back
if it's the newer, and works the time since as usual. It takes no orders until it has looked, or
waited ten seconds for an answer.

Work between orders is saved only while the window has the focus, so that it can't cross an order in
another window, and the rest is worked out again on loading.

If another tab saves a game that can't be read, an open tab warns of that, plays on, and saves nothing
until its next order. What that does depends on who else is about:

- **If a later release has saved, its game is kept.** The order isn't saved, a notice says so, and the
  page has to be reloaded.
- **Otherwise the order replaces the save,** and puts it aside under the storage key `game.unread`.

An open tab plays on if the save is removed, too.

Because of the checks on loading, to move the shore or to change a price would make people's saved
games unreadable. almanac.tests stops the first, and `stet check` stops the second.

A save keeps each party in its order of joining, and what's been drawn. In one from before there were
parties, whoever is out leads a party of one, and one from before there was drawing loads with nothing
drawn.

## Limits

- **The shore keeps its loops.** Seen whole it doesn't cross itself, but close up it does, 895 times,
  nearly all on the crags and the boulders. A short rod follows it round the loops, and is paid for that.
- **The device's clock is trusted.** To set it forward skips the waiting, and the work is kept when
  it's set back. That can't earn more than the shore holds.
- **Outlasting a crash needs IndexedDB.** Where the browser refuses that, the game is still saved, but
  a crash can take its last minute. If the spare can't be reached on opening, the next visit tries
  again, unless an order has been given meanwhile.
- **Going back a release isn't supported.** An earlier one may not be able to read the save, and then
  begins a new game.
- **There's no export, and no way back to an unreadable save.** A game goes when the browser's storage
  is cleared. Only the browser's own tools can reach a save that's been put aside.

## Where the brief was silent

- Each stretch starts with a record from the old chart, which was made with a three-mile rod.
- A rod is used on a stretch once, since it would find the same.
- A recalled survey keeps its pegs until you choose another rod there. The clerk leaves it alone.
- Surveyors and kit go on sale with certain rods, because each rod has only so much to find.
- Rocks, in the sea or on land, are scenery and aren't measured.
- The clerk goes by the guessed pay for each step. That's the steepest graph, if the same rods have
  been used everywhere.
- While the clerk is on duty, anyone who's released or recalled is found work at his next look, and
  may go straight back. Stand him down to keep people idle.
- The list's buttons can borrow for a stretch that the panel isn't showing, so a line under the list
  says where from. A row counts its helpers as in "Mr Pym + 2".
- Help turns the chart to its stretch, as Send does. A double click on Send doesn't also press Help.
- A double click on Draw draws once, even if more steps are taken between the clicks.
- On a phone the zoom buttons stand in a column. With the whole island in view at 390 × 664 or
  360 × 640, every name is clear of them, the legend and the scale bar.
- If the browser's graphics are reset, the chart is drawn again as soon as the canvas is given back.
- A quick party is watched from higher up, so its single steps may be too small to see.
- Tabs in one browser share a game.
- Time away is worked through step by step on your return. That can take a minute on a slow device.

## The code

site/src/rules has the island and the game, with no page in them, and all the claims but the one on
the contract's end. Start with shore.stet and survey.stet. site/src/map draws the chart,
site/src/desk has the panels around it, and office.stet holds the game and saves it. spare.stet keeps
the copy that outlasts a crash. The scripts in test/ drive a real Chromium, and need node.

It uses Stet's look, icons, dialogs, toasts, tooltips, tabs, data table, gestures and zoom buttons.
These parts were left:

- extra/zoomable's frame enlarges one picture, where this chart is redrawn at each scale.
- The list of stretches isn't a data table, as it's ten buttons in their order round the coast.
- extra/panes would let the columns be resized, but only the chart gains from more room.
