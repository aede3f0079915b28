# Moorings for a Drifting City

A toy for would-be planners. Every district is a raft on a chain, and the tide swings them all
round their anchors twice a day. Moor them so that everyone reaches work, school or market on time
and is home by midnight, two days running. There are five harbors, each with a length of chain to
beat.

    stet run --watch    # serves the page, and prints its address
    stet test           # runs the tests, some of them in Chromium
    stet prove          # proves the claims

It's written in Stet, whose pages are experimental. This one has only been tried in Chromium.

## How to use it

- **Drop an anchor** by dragging it or its raft, by clicking the water, or with the arrow keys.
- **Measure out chain** with the raft's slider, or by dragging its gold circle.
- **Run the tides** to watch the two days, or drag along the threads to any moment.
- **Read the report,** which follows every change. Each journey is a thread through time, the
  Gazette names those left sleeping at the office, and pressing a name opens that person's diary.
- **Ask the pilot** if you're stuck. Plans are saved in the browser, and can be shared as links.

## The rules

Time passes in ticks of five minutes. These are proved, for every plan and every tick:

| Rule | Where, in site/src/rules |
|-|-|
| The middle of a raft is never farther from its anchor than its chain is long. | drift, outcome |
| Two rafts are recorded as touching exactly when their decks are within 2 m at both ends of a tick. | logbook |
| A resident changes rafts only while the two decks touch. | journey, outcome |
| No way over the recorded touches arrives sooner than a trip does, from where and when it began. A trip is given up only if no way meets its deadline. | route, journey |
| Every resident is on exactly one raft, and the head counts add up to the population. | journey, outcome |

These are only tested:

- **Which trips people make, and when.** They set out at 06:00, run their errands in order, and stay
  a set number of hours at each. They skip an errand if they'd be over four hours late. If they
  can't get home by 04:00, they sleep where they are, and start the next day from there. They don't
  plan ahead, so they'll go to work with no way back. The arrivals and the count of good days are
  compared with a plain model, on 60 plans.
- **How rafts move.** The current turns full circle in 12 h 25 min. Rafts push each other aside,
  stay off the shore, and jam rather than overlap by 5 m. Chains don't tangle.
- **Where anchors may go.** They stay 180 m apart, and clear of the shore and the reserves, and a
  fixed one can't be moved. A saved or shared plan that breaks these rules isn't used.
- **That each harbor can be solved,** and that it doesn't start out solved.
- **All that the page shows and does,** including the drawings and the report's words.

## The code

In site/src, rules/ has plain functions with no vars or views, state/ has the vars, and views/ draws
them. Start at rules/outcome.stet, which turns a plan into frames, a logbook and journeys.

The page uses Stet's look, data table, tabs, dialog, toasts, tooltips, shortcuts, icons and undo. It
leaves out extra/zoomable, since a drag and the arrow keys already move anchors on the chart, and
extra/panes, since the chart has a fixed shape and the page scrolls.
