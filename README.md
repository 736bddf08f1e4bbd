# Paid by the Mile

An idle game about the coastline paradox. The Admiralty has agreed to pay £66 for every new mile of
an island's coast, and has said nothing about the length of your measuring rod.

    stet run --watch    # serves it at http://127.0.0.1:8080
    stet release        # writes the site to site/dist

It's written in Stet, whose pages are experimental. It has been tried only in Chromium.

## How to play

- **Send** a surveyor to one of the ten stretches. The chart follows them, and draws their steps in
  red over the last rod's in blue. You're paid when they reach the end.
- **Read the graphs.** A line that climbs will go on paying, and a flat one won't. The dashes are a
  guess from the line alone, and some shores change their nature as the rods get shorter.
- **Buy** shorter rods, from a mile down to a foot, and more surveyors, quicker kit and a clerk.
- **Drag, scroll or pinch** the chart, or use the arrow keys, + and −. It zooms to single rocks.
- **Leave it.** The game is saved in the browser, and work goes on while the page is closed. The
  first rods take seconds, and the last takes hours.

## What a survey will bring

While a survey's whole steps come to no more than the length that the graph suggests for its rod,
the panel gives the graph's guess at the pay and the time left. **The page has no estimate beyond
that point.** It gives no time, and says "Already longer than the graph suggested. It will pay at
least £260."

- The sum is the pay for the whole steps so far, less the record, rounded down to its largest coin.
  If it's under a penny, the second sentence is left out.
- A recalled survey reads the same while its own rod is chosen, and any other rod gets the graph's
  usual guess. Setting out with another rod gives up the survey, and its sum with it.
- A stretch with only the old chart's point has no guess to outrun, and shows no sum.

## The rules

| Rule | Proved | Only tested |
|-|-|-|
| The shore is the same at every zoom and on every visit. | Each corner of an outline is at a place that depends on neither the zoom nor the view. The stretches join up. | That an outline has all the corners it should, and that the canvas shows it. That the island measures the same after every change to the code. |
| A length is the whole rod steps plus the final gap. | A report's length is its steps times its rod, plus its gap. Each step counts one. The gap is the distance from the last peg to the end, rounded down to an inch, and is shorter than the rod. | That each step is one rod long, and ends at the first shore that the rod meets. Surveys are compared with a slow model that visits every corner. That the report which the firm files is that of a whole walk. |
| A survey earns only its excess over the record. | It's paid a farthing for each inch over the record, and otherwise nothing. A record is the longest length reported, counting the old chart's. The purse plus what's been spent is just what the records have grown by. | That the page shows those figures. |
| A finished survey pays no less than any "at least" that was shown for it. | The sum never falls while the survey keeps its pegs, and the pay is never less than the sum. | That the sum is all that the steps have earned, and that the panel shows it, rounded down. |
| No time is given for a survey that has outrun its graph. | The panel is handed the sum in place of a guess just when the whole steps come to more than the graph suggests. Until then, a guess's steps lead to where the graph puts the end. | The length that the graph suggests, and the words on the page. |
| The firm is honest. | It's never in debt, and a purchase costs its listed price. Whoever is out has been hired, has a rod that the firm owns, and is in one place. | That surveyors keep their pace, and that time away comes to the same as time spent watching. |
| You can't spend your way into a dead end. | | A firm that buys everything on sale can still afford each next rod. |

The graphs and their forecasts, the clerk, the camera and saving are only tested. A saved game is checked
against the rules on money when it's loaded, but its reports aren't measured again.

## Where the brief was silent

- Each stretch starts with a record from the old chart, which was made with a three-mile rod.
- One surveyor works a stretch at a time, and a rod is used on it once, since it would find the same.
- A recalled survey keeps its pegs until you choose another rod there. The clerk leaves it alone.
- Surveyors and kit go on sale with certain rods, because each rod has only so much to find.
- Rocks, in the sea or on land, are scenery and aren't measured.
- Tabs in one browser share a game. An order can be lost if two tabs save within a few milliseconds.
- Time away is worked through step by step on your return. With the foot rod that can take half a
  minute.

## The code

site/src/rules has the island and the game, with no page in them, and all the claims. Start with
shore.stet and survey.stet. site/src/map draws the chart, site/src/desk has the panels around it,
and office.stet holds the game and saves it.

It uses Stet's look, icons, dialogs, toasts, tooltips, tabs, data table, gestures and zoom buttons.
These parts were left:

- extra/zoomable's frame enlarges one picture, where this chart is redrawn at each scale.
- The list of stretches isn't a data table, as it's ten buttons in their order round the coast.
- extra/panes would let the columns be resized, but only the chart gains from more room.
