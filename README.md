# Moorings for a Drifting City

A toy for would-be planners. Every district is a raft on a chain, and the tide swings them all
round their anchors twice a day. Moor them so that everyone reaches work, school or market on time
and is home by midnight, two days running. There are five harbors, each with a length of chain to
beat.

    stet run --watch    # serves the page, and prints its address
    stet test           # runs the tests, some of them in Chromium
    stet prove          # proves the claims

It's written in Stet, whose pages are experimental. This one has only been tried in Chromium, and
touch only in its emulation.

## How to use it

- **Drop an anchor** by dragging it or its raft, by clicking the water, or with the arrow keys.
- **Measure out chain** with the raft's slider, or by dragging its gold circle.
- **A press only selects** until it has been 8 px from where it began, or 3 px for a mouse. From then
  on it's a drag, and can come back to make the smallest move. That goes for a raft, its name, its
  anchor and the gold circle.
- **Give up a drag** with Escape, Undo or Redo. It stays given up until you let go, and a slider
  shows the chain in use.
- **Swipe** from the water, the shore or a fixed raft to scroll the page. That changes nothing.
- **Run the tides** to watch the two days, or drag along the threads to any moment.
- **Read the report,** which follows every change. Each journey is a thread through time, the
  Gazette names those left sleeping at the office, and pressing a name opens that person's diary.
- **Press a near miss,** in the Gazette or a diary, to watch its trip. The clock stops at its time,
  the chart outlines the two decks, and a line under the chart follows the gap as you change the
  plan. Closing one gap may open another, so keep an eye on the score. "Stop watching", leaving the
  harbor or reloading ends the watch. It's no step for Undo, and isn't saved or shared.
- **A double click or tap** works nothing that its first press brought under the pointer. If a
  button has moved or gone, a press within 48 px and half a second of the first is dropped,
  unless a key came between them.
- **Ask the pilot** if you're stuck. The pilot marks the first raft whose spot is free, or else the
  first that's left. A mark whose spot isn't free is a red cross, and names the rafts in the way.
- **Back to my best** makes the plan that earned your best yours again, as one step. Plans and
  bests are saved in the browser, one for each harbor. On a tie the earlier plan stays, and Start
  over leaves it alone.
- **Undo** lasts until you reload or leave the harbor, or another tab changes that harbor's plan.
  It goes back 1,000 steps at most.
- **Share a plan** as a link. Opening one leaves your own plan and your best alone. Once you change
  it, it's saved in place of yours. A warning above the chart says so for as long as the link's plan
  is on show, and through a drag until you let go. Its room stays until you leave the harbor or
  reload, so that nothing moves as it goes or as Undo brings it back.

## The rules

Time passes in ticks of five minutes, and a day runs from 04:00 to 04:00. Residents don't plan
ahead, so they'll go to work with no way back, and nobody crosses between 04:00 and 06:00. Chains
don't tangle.

- **A trip takes the way that arrives first and, of those, the one with the fewest crossings.** That
  goes for errands and the way home, on both days. Nobody arrives later to save a crossing, since
  SPEC.md has them choose the earliest arrival.
- **Between ways with equally few,** their crossings are compared from the last back to the first.
  At the first difference the earlier crossing wins, or at the same tick, the one that leaves the
  raft that comes first in the list. Crossings aren't scored.
- **Jammed rafts stay where they stop,** even with open water between them, so that solved plans
  stay solved.
- **Errands have no opening hours,** only an hour that they're due by. An evening pint counts at
  06:00.
- **The Gazette** gives all who had a good day one line, after any bad news. The roll call has their
  times.
- **A trip fails** if it's given up, or arrives after it's due. Home is due at midnight.
- **A failed trip's near miss** is one step, between two decks that weren't touching, that would have
  made it on time, from where and when it really began. Its gap is between the decks' edges, at the
  wider end of its tick, rounded up to a meter. The least gap wins, then the earliest, then the
  list's order of the raft left and of the raft reached. A failed trip that began at or after its
  due time has none: it set out too late.
- **The Gazette's near misses** are in that order, with one line for each, and three to a day until
  you ask for more. A line watches its first resident's first trip with that near miss. If only
  one day has any, the other says "None."
- **The selected raft's meetings** are outlined among the threads. Under the lanes they're drawn
  again, in a named row for each other raft. A meeting there has that name inside it if it fits, or
  else just after or before it, so that no meeting's edge runs through the letters. Meetings that
  are too close together to have one each share a name. If a whole tide goes by with no room for one,
  it's laid over the meetings, and blanks out the edges behind it.
- **A near miss's outlines are named,** except while the clock is stopped and shows its time. The
  rafts are in their outlines then, and their own names serve: the outlines pass behind them, and
  on a phone each goes on the side away from the gap if there's room.
- **The pilot's words** keep off the rafts' names.
- **The headline by the score keeps its height** while a slider is dragged, so that the sliders stay
  put. A longer one is cut short until you let go.
- **On a phone,** the rafts' names are drawn large, each in the nearest place that has room, and
  every harbor's tab is in sight.
- **An hour's mark is left out** if it would overlap an earlier one, one of those large names, or an
  outline's label.

Two rules for the controls must always hold:

- **A press that only selects, watches or scrolls, or a drag that's given up,** changes no plan,
  saves none and is no step for Undo.
- **Whenever a link's plan is on show in place of yours,** the page says so.

### Proved

A plan is *lawful* if it keeps the bylaws on anchors and chains, which the table gives. A *touch* is
a tick in which two decks are close enough to step across.

| Rule | Where, in site/src/rules |
|-|-|
| The middle of a raft is never farther from its anchor than its chain is long. | drift, outcome |
| Under a lawful plan, decks stay off the shore, and no two overlap by 5 m. | drift, outcome |
| Two rafts are recorded as touching exactly when their decks are within 2 m at both ends of a tick. | logbook |
| The meetings are exactly the unbroken runs of recorded touches, each listed once. | logbook, outcome |
| A resident changes rafts only while the two decks touch. | journey, outcome |
| No way over the recorded touches arrives sooner than a trip does, from where and when it began. A trip is given up only if there's no way to arrive by its deadline. That's four hours after an errand is due, or 04:00 for home. | route, journey |
| Nobody makes a needless crossing: no way that arrives as soon as a trip does has fewer crossings, or wins a tie with it as the rules above say. | route, journey, outcome |
| Within a trip, nobody comes back to a raft that they've left. Nor do they go by a third raft if they could have stayed put and stepped straight over, just as soon. | route |
| A diary's "Stepped over" lines for a trip are exactly its crossings, in order, each with the raft reached. Their waiting times, and gathering them into the day, are only tested. | diary |
| Each resident starts at home. On both days they set out at 06:00, try each errand in order, stay for its hours, and head home. They don't stir between trips. | journey, outcome |
| Every resident is on exactly one raft, and the head counts add up to the population. | journey, outcome |
| A day is good exactly when every errand was made on time and the resident was home by midnight. A harbor is solved exactly when everyone has two good days. | verdict |
| Each resident is in one of the Gazette's notices a day, and all who had a good day share the last. Those listed as sleeping out are exactly those who aren't home at 04:00, grouped by the raft that they're on. | verdict, report |
| The headline names the sleepers, or counts them if there are over three. It says that all is well exactly when the harbor is solved. | report |
| Exactly the failed trips that began before they were due have a near miss. The other failed trips set out too late. | near_miss |
| A near miss's decks aren't recorded as touching at its tick. If they had been, the trip could have been on time, and no single step over a smaller gap would have done that. Its gap is measured, and ties are broken, as the rules above say. | reach, near_miss |
| Each of a day's near misses has one line in the Gazette, smallest gap first. A line lists just the residents who had that near miss, once each and in the harbor's order. The trip that it offers to watch is its first resident's first with that near miss. | miss_report |
| A plan is lawful exactly when it keeps these bylaws. Every district is moored, and no fixed mooring has changed. Anchors are on the 10 m grid, at least 180 m apart, at least 60 m from the shore, and outside the reserves. Chains are from 20 m to 300 m, in steps of 5 m. A movable anchor that's dropped on a lawful spot lands there. | plan |
| If there's a free spot in an arrow's direction, a step takes a movable anchor to the nearest one, over anything in the way. | plan |
| Of the rafts that aren't marked or moored as the pilot would have them, the pilot picks the first whose spot is free, or else the first. | advice |
| The rafts in a mark's way are exactly the others whose anchors are under 180 m from it, in the list's order. An anchor that's dropped on its mark lands there exactly when none is in the way. | advice |
| The plan in use is lawful after any edit, Undo, link or reload, since its type can hold no other. | lawful_plan |
| The text that's written for a link reads back as the same harbor and plan. | link |
| A best's plan is lawful, solves its harbor, and uses exactly the best's length of chain. A best that was saved with a plan counts exactly when that plan is lawful and solves its harbor. | best |
| A plan that you keep becomes the best exactly when it solves its harbor and improves on the best: there's none yet, or it uses less chain, or it matches a best that has no plan. Other harbors are left alone. Neither keeping a plan nor changing harbors loses a best or makes it worse. Storage can still lose one, as told below. | progress |

### Where the proofs stop

These are only tested:

- **How rafts move.** The current turns full circle in 12 h 25 min, and rafts push each other aside
  or jam. The proofs only say where a raft can't be, and only at each tick.
- **The report's wording.** The proofs settle who is in each notice or near miss, and what happened
  to them. They don't show that its sentence prints the right raft, time or gap, or has no extra
  names. The number of good days in the score is only tested too, as is the rest of the diaries.
- **Where an anchor lands** if it's dropped off the grid or on an unlawful spot.
- **That the pilot's plans are lawful and solve their harbors,** and that none starts out solved.
  The proofs about marks take it that those plans are lawful.
- **Where words go on the chart.** A mark's words, the outlines' labels and a phone's large names
  stay on the chart. They keep clear of each other, the anchors and the rafts' names while there's
  room. So they shift as rafts pass, and with many marks on a phone, some lie well away, at the end
  of a line.
- **Where names go in the rows under the lanes,** and when the outlines are named. A name's width
  there is reckoned from its number of letters, so a very wide font could still reach an edge.
- **That the chart, the threads, the head counts and the diary show the same way.** All four are
  drawn from one list of where a resident is at each tick.
- **Watching a trip:** that it follows the plan, leaves the clock, Undo and storage alone, and ends
  when it should.
- **The two rules for the controls.** Slips, double presses, swipes and drags that are given up are
  tried in Chromium, on each kind of handle. The link's warning is checked at every step of the
  sessions below.
- **All that the page shows and does.** That includes the drawings, passing the plan in use to the
  rules, which plan Undo brings back, when a plan is kept, that "Back to my best" uses the best's
  plan, and the way that a link's text gets through the address and a plan through storage.

As a second check, arrivals, ways and verdicts are compared with a plain model, and decks measured
against each other and the shore. That's done on 250 fixed plans and on generated ones: near the
pilot's, near the starting one, scattered over the harbor, and huddled together. Near misses are
compared with a model of their own, on the starting plans and generated ones. Sessions of edits,
links, Undo, going back to the best and reloads in two tabs are compared with a model of what's
shown and what's saved.

These are checked, and not proved:

- **A saved or shared plan** is checked against the bylaws as it's opened, and isn't used if it
  breaks one. The build checks the starting plans.
- **Indexes, sums and `require` lines** that the compiler can't prove are checked at run time. The
  claims are about calls that return, and none says that the page never panics.

**A best that was saved with no plan is taken on trust,** since earlier versions of the page kept
only the length. It stands, without "Back to my best", until you keep a solving plan that matches or
beats it. So someone who edits their browser's storage can still give themselves any score. If a tab
that's still running an earlier version saves, the bests keep their lengths but lose their plans.

**If the saved progress can't be read, every harbor loses its plan and its best,** with no message.
One chain that's been edited by hand to 305 m is enough.

**A browser has no lock on its storage,** so if two tabs save within a few milliseconds of each
other, one of the saves can be lost.

## The code

In site/src, rules/ has plain functions with no vars or views, state/ has the vars, and views/ draws
them. Start at rules/outcome.stet, which turns a plan into frames, a logbook and journeys.
rules/near_miss.stet reads those, and can't change them. The lemmas that only serve a proof are in
rules/proofs/.

The page uses Stet's look, data table, tabs, dialog, toasts, tooltips, shortcuts, icons and undo. It
leaves out extra/zoomable, since a drag and the arrow keys already move anchors on the chart, and
extra/panes, since the chart has a fixed shape and the page scrolls. A link's warning isn't a toast,
since it has to stay and cover nothing.
