# Paid by the Mile

This is an idle game about the coastline paradox. The Admiralty has agreed to pay £66 for every new
mile of an island's coast, and has said nothing about the length of your measuring rod. A shorter
rod steps into coves that a longer one skipped, so it finds more coast and takes more time.

The game is a web page written in Stet, whose pages are experimental. It has been tried only in
Chromium.

    stet run --watch                  # serves it at http://127.0.0.1:8080
    stet release                      # writes the site to site/dist
    stet prove --thorough             # proves the claims
    stet test --thorough --scripts    # runs the tests, which need Chromium and node

## A first survey

1. Open a new game. The coastline is 56.86 mi, the purse holds £0, and Mr Pym is idle.
2. Press **Send** in the row for The Teeth, whose record is 6.54 mi. The chart turns to it, and Mr
   Pym sets out with the mile rod.
3. Wait seven seconds. He reports 9 steps × 1 mi and a final gap of 4,844 ft 8 in, which is
   3 mi 1,993 ft 10 in more than the record. The purse now holds £222 18s 5½d, and the coastline
   is 60.24 mi.
4. Send him to Gannet Cliffs, and five seconds later you have enough for the half-mile rod, at £250.

## The rules

### Surveys and pay

The island has ten stretches of shore, which are the same at every zoom and on every visit. A
survey's length is its whole rod steps plus the final gap from the last peg to the end, rounded down
to an inch. When it ends, it earns a farthing for each inch over the stretch's record. The first
records come from the old chart, which was made with a three-mile rod. Rocks, in the sea or on land,
are scenery and aren't measured.

A rod is used on a stretch only once, since it would find the same again. **Recall** stops a survey,
and its pegs stay in for **Carry on**. Setting out there with another rod gives that survey up. The
contract ends when the foot rod has been all the way round.

The shop sells rods from a mile down to a foot, quicker kit, surveyors and a clerk. Each thing goes
on sale with a certain rod, because a rod has only so much to find. You can have twelve surveyors,
and the last four need the foot rod. The first rods take seconds, and the last takes the whole staff
about an hour.

### Graphs and guesses

Each stretch has a graph of its length against the rod. A line that climbs will go on paying, and a
flat one won't. The dashes are a guess from the line alone, and some shores change their nature as
the rods get shorter. Point or Tab to a dot to read its length.

The panel gives the graph's guess at a survey's pay and time. The time for a survey under way goes
by its party's pace, and any other time is for one surveyor. Once the whole steps come to more than
the graph suggests, the page has no estimate and gives no time. It says, for instance, "Already
longer than the graph suggested. It will pay at least £260."

That sum is what the whole steps have earned over the record, rounded down to its largest coin, and
the second sentence is left out if it's under a penny. A recalled survey reads the same while its
own rod is chosen, and any other rod gets the usual guess. A stretch with only the old chart's point
has no guess to outrun, and shows no sum.

### Parties

A survey under way has a party, which is its leader, who was sent first, and any number of helpers.
They share one rod and one line of pegs, and a party of n walks n times as fast as one surveyor.
Joining and leaving cost nothing, and lose no part of a step. The list counts helpers as in "Mr Pym
+ 2".

- **Send** and **Carry on** send a leader. **Help** in the list, or **Add a helper** in the panel,
  brings someone more. A double click on Send doesn't also press Help.
- **Release a helper** makes the one who joined last idle. A recall makes the whole party idle, and
  so does the survey's end.
- The one who goes is the idle surveyor who was hired first. If nobody is idle, the order borrows
  the helper who joined last from the largest party on another stretch. Of equal parties it takes
  the first in the list, and it never borrows a leader.
- The panel says beforehand who would be borrowed, and from where. A line under the list says where
  the list's buttons would borrow from.

### Drawing pay

You needn't wait for a survey to end. Its panel has a button such as **Draw £703**, rounded down to
its largest coin, and so has a recalled survey's while its own rod is chosen.

- The button puts in the purse exactly what the whole steps have earned, less what's been drawn
  already. There's no fee. With under a penny to draw, it reads "Draw pay" and is disabled. A double
  click draws once, even if more steps are taken between the clicks.
- The panel then gives the total, as in "£703 10s 11¾d drawn so far.", and the field book's "Earned"
  counts it. The record, the graph and the coastline change only when the survey ends.
- At the end the purse gets the rest, which is what the row's "+£" and "While you were away" give.
  The report's "Paid", the graph's guess and "at least" are for the whole survey.
- If the survey is given up, what hasn't been drawn is lost and the purse keeps what has. That comes
  out of the next pay on the stretch, and the next if that's too small, so no inch is paid for
  twice. The panel says so, before and after.

### The clerk

While he's hired and on duty, the clerk looks for idle surveyors each second. He first begins
surveys with the shortest rod, going by the guessed pay for each step. That means the steepest
graph, if the same rods have been used everywhere. Then he adds those still idle, one at a time, to
the smallest party, or the first in the list of those that are equal.

He leaves a recalled survey alone, and never borrows, releases, buys or draws. Anyone whom you
release or recall is found work at his next look, and may go straight back, so stand him down to
keep people idle.

### The chart

On the selected stretch, the chart draws a survey's steps in red over another rod's in blue, and its
legend names both. If no survey is unfinished there, those are the two shortest rods that have been
used.

Send and Help turn the chart to their stretch, and it follows the party. A quick party is watched
from higher up, so its single steps may be too small to see. Drag, scroll or pinch the chart to look
elsewhere, or use the arrow keys, + and −. It zooms to single rocks, and 0 shows the whole island.

A tap or a click on a name's lettering selects its stretch. Anywhere else, it selects the nearest
shore within 30 pixels. With no shore that near, it selects the nearest name if it's within 8 pixels
of the lettering, or in a box of 100 × 28 pixels about the name's middle.

On a phone the zoom buttons stand in a column. With the whole island in view at 390 × 664 or 360 ×
640, every name is clear of them, the legend and the scale bar. If the browser's graphics are reset,
the chart is drawn again as soon as the canvas is given back.

### Saving and time away

The game is saved in the browser, and tabs in one browser share it. Work goes on while the page is
closed. It's worked through step by step on your return, and no order can be given until that's
done.

Every order, purchase, draw or fresh start is saved at once, and outlasts a killed browser once it's
two seconds old. A crash can take back the last minute of ordinary storage, so each one also copies
the save to a spare in IndexedDB. On opening, the page puts the spare back if it's the newer. It
takes no orders until it has looked, or has waited ten seconds for an answer. Work between orders is
saved only while the window has the focus, so that it can't cross an order in another window. The
rest is worked out again on loading.

A save keeps each party in its order of joining, and what's been drawn. In one from before there
were parties, whoever is out leads a party of one. One from before there was drawing loads with
nothing drawn.

A save is checked each time it's loaded, and one that fails is put aside for a new game:

- It has to keep the rules on money, prices, surveyors and rods.
- Its reports and its old chart have to match the almanac, a fixed table of each rod's length of
  each stretch.
- What's been drawn has to be the pay for whole steps that one of the firm's rods has room for
  there. They may have been a given-up survey's, so it isn't checked that they were taken.
- Each unfinished survey is walked again from the almanac's last milestone, which is under 10,000
  steps back, and has to come to the same peg.

An open tab plays on if the save is removed. If another tab saves a game that can't be read, it
warns of that, plays on, and saves nothing until its next order. That order replaces the save, and
puts it aside under the storage key `game.unread`. But a later release's game is kept. Then the
order isn't saved, a notice says so, and the page has to be reloaded.

## Limits

- **The shore keeps its loops.** Seen whole it doesn't cross itself, but close up it does, 895
  times, nearly all on the crags and the boulders. A short rod follows it round the loops, and is
  paid for that.
- **The clock is trusted.** Setting the device's clock forward, or editing the saved one, skips the
  waiting, and the work is kept when it's set back. That can't earn more than the shore holds.
- **Adding up time away can take a minute** on a slow device.
- **Outlasting a crash needs IndexedDB.** Where the browser refuses that, the game is still saved,
  but a crash can take its last minute. If the spare can't be reached on opening, the next visit
  tries again, unless an order has been given meanwhile.
- **Going back a release isn't supported.** An earlier one may not be able to read the save, and
  then begins a new game.
- **There's no export, and no way back to an unreadable save.** A game goes when the browser's
  storage is cleared. Only the browser's own tools can reach a save that's been put aside.

## What is proved

These hold for any one game that's played from a new firm.

- No zoom or view moves a corner of the shore. The corners run in order, the stretches join up, and
  a rod finds the same length of a stretch every time.
- A report has the steps of one whole walk from the start, whoever joined, left or was recalled, and
  a gap that's shorter than the rod. No rod is reported twice on a stretch.
- A survey's pay, a draw, and the rest that the purse gets at the end are just the sums given above.
  No inch is paid for twice or before it's walked, even if a survey is given up. A draw changes no
  survey or record, and neither work nor the clerk draws anything.
- A guess gives way to "at least" just when the steps outrun the graph, and until then the steps
  left are counted to the graph's length. That sum is all that the steps have earned. It never falls
  while the survey keeps its pegs, and the report's pay is never less.
- Sending, helping, releasing and recalling move just the people named under Parties. They keep a
  survey's progress unless its rod is changed, and touch no money, nor another stretch except to
  borrow.
- A purchase brings just the next of its kind. Each rod is shorter, and each kit quicker, than the
  last.
- Sending is refused only if the stretch is manned, the rod is used or not owned, or there's nobody
  to go. Help is refused only if there's no party or nobody to go, a draw only if it's under a
  penny, and a purchase only if it's sold out, too dear or needs a shorter rod. A refused order
  changes nothing.
- The purse plus what's been spent is just what's been earned. The firm is never in debt, and has
  paid the listed price for all that it owns. Whoever is out has been hired, has one of the firm's
  rods, and is in just one party.
- With no clerk on duty, each member of a party works for just the time that passes, at the firm's
  pace. With one, a survey that stays under way gets at least its first party's work, and at most
  its last's. A recalled survey stands still, the staff takes no more steps than it had time for,
  and work buys nothing.
- The clerk keeps to his rules, apart from the choices that are listed below as tested. When he
  looks, he leaves nobody idle who could begin or help a survey.
- There's no dead end. Whatever you've bought, you can afford the next rod once your shortest has
  been all the way round, going by the almanac's lengths.
- The contract counts as finished just when the foot rod has measured every stretch.

## What is only tested

- **Finding the next peg** is only tested, though for every step of every rod on the island. The
  proofs on lengths and pay count the steps that it finds. So it isn't proved that a peg is on the
  shore, one rod from the last, at the first place that the rod meets, or that a survey ever ends.
- **The page** is only tested. That covers all that it shows or draws, each button's order and
  price, the time that it hands the game, and when it takes no orders. It covers the graphs'
  forecasts, the camera, taps, and that no corner which should show is left out, at six zooms. Of
  the lettering on the canvas, only the stretches' names and the scale bar are checked.
- **The fixed figures** are only tested. Those are the price list, and that the almanac has the
  lengths which the rods really find.
- **Timing** is only tested in three respects: just when a survey ends with the clerk on duty, that
  drawing doesn't change when it ends, and that time away comes to the same as time spent watching.
- **The clerk's choices** of when to look, which stretch to begin and which party to help are only
  tested.
- **Saving** is only tested, along with crashes and sharing between tabs and releases. So is that
  the last three checks on loading pass honest games and refuse edited ones.

## The code

All of the program is in site/src.

- rules/ has the island, the game and the claims, with no page in them. Start with shore.stet and
  survey.stet.
- office.stet holds the game and runs its clock. saving.stet says when it's saved or replaced, and
  spare.stet keeps the copy that outlasts a crash.
- desk/ has the panels, whose orders all go through desk/orders.stet.
- map/ draws the chart, and map/taps.stet says what a tap on it selects.

Tests sit beside their code. They share helpers.tests to open the page, rules/firms.tests to make a
firm, and map/chart_helpers.tests to find places on the chart. rules/parties.tests compares the game
with a slow model of parties, the clerk and drawing. The scripts in test/ drive a real Chromium.

Because of the checks on loading, moving the shore or changing a price would make people's saved
games unreadable. almanac.tests stops the first, and `stet check` stops the second.

The page uses Stet's look, icons, dialogs, toasts, tooltips, tabs, data table, gestures and zoom
buttons. These parts were left:

- extra/zoomable's frame enlarges one picture, where this chart is redrawn at each scale.
- The list of stretches isn't a data table, as it's ten buttons in their order round the coast.
- extra/panes would let the columns be resized, but only the chart gains from more room.
