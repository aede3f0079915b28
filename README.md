# Moorings for a Drifting City

This is a toy for would-be planners. Every district is a raft on a chain, and the tide swings them
all round their anchors twice a day. Residents step across wherever two decks touch. You moor the
rafts so that everyone reaches work, school or market on time and is home by midnight, two days
running. There are five harbors, each with a length of chain to beat.

## Run it, and solve a first harbor

The toy is a web page written in Stet, whose pages are experimental. Run this from the project's
top, and open the address that it prints.

    stet run --watch

1. The page opens in Herring Sound. The score reads "8 of 12 good days" and "370 m of chain", and
   under it is "Ada and Bram left sleeping at the office".
2. Press "Run the tides" to watch the two days. Below the chart, each journey is drawn as a thread
   through time, and the Gazette says who had a bad day.
3. Drag Kipper Row's slider from 200 m to 255 m. The score now reads "12 of 12 good days" and "425 m
   of chain", so the harbor is solved.
4. The page says "Your best, 425 m of chain, beats the pilot's 440 m." Press "Next harbor" to go on
   to The Gut, where "Ask the pilot" helps if you're stuck.

## What's proved, and what's only tested

`stet prove` proves the claims, and `stet test` runs the tests, many of them in Chromium. Time
passes in *ticks* of five minutes, and a *touch* is a tick in which two decks are close enough to
step across. The names in parentheses are the files in site/src/rules that have the claims.

### The promises in SPEC.md are proved

- **Residents choose the earliest arrival.** No way over the recorded touches arrives sooner than a
  trip does, from where and when it began. A trip is given up only if there's no way to arrive by
  its deadline, which is four hours after an errand is due, or 04:00 for home. (route, journey)
- **They cross only while decks touch.** Two rafts are recorded as touching exactly when their decks
  are within 2 m at both ends of a tick. The meetings are exactly the unbroken runs of those
  touches, each listed once. (journey, logbook, outcome)
- **The head count never changes.** Every resident is on exactly one raft, and the counts add up to
  the population. (journey, outcome)
- **No raft drifts farther than its chain permits.** At every tick, its middle is within its chain's
  length of its anchor. (drift, outcome)

### These rules are proved too

**Plans**

- A plan is *lawful* exactly when it keeps these bylaws. Every district is moored, and no fixed
  mooring has changed. Anchors are on the 10 m grid, at least 180 m apart, at least 60 m from the
  shore, and outside the reserves. Chains are from 20 m to 300 m, in steps of 5 m. (plan)
- The plan in use is lawful after any edit, Undo, link or reload, since its type can hold no other.
  (lawful_plan)
- Under a lawful plan, decks stay off the shore, and no two overlap by 5 m. (drift, outcome)
- A movable anchor that's dropped on a lawful spot lands there. If there's a free spot in an arrow
  key's direction, a step takes it to the nearest one, over anything in the way. (plan)
- The text that's written for a link reads back as the same harbor and plan. (link)

**Journeys**

- Each resident starts at home. On both days they set out at 06:00, try each errand in order, stay
  for its hours, and head home. They don't stir between trips. (journey, outcome)
- Of the ways that arrive first, every trip takes the one with the fewest crossings. Between ways
  with equally few, the crossings are compared from the last back to the first. At the first
  difference the earlier crossing wins, or at the same tick, the one that leaves the raft that comes
  first in the list. (route, journey, outcome)
- Within a trip, nobody comes back to a raft that they've left. Nor do they go by a third raft if
  they could have stayed put and stepped straight over, just as soon. (route)
- A day is good exactly when every errand was made on time and the resident was home by midnight. A
  harbor is solved exactly when everyone has two good days. (verdict)

**The report**

- Each resident is in one of the Gazette's notices a day, and all who had a good day share the last.
  Those listed as sleeping out are exactly those who aren't home at 04:00, grouped by the raft that
  they're on. (verdict, report)
- The headline names the sleepers, or counts them if there are over three. It says that all is well
  exactly when the harbor is solved. (report)
- A diary's "Stepped over" lines for a trip are exactly its crossings, in order, each with the raft
  reached. (diary)

**Near misses**

- A trip *fails* if it's given up, or arrives after it's due, and home is due at midnight. Exactly
  the failed trips that began before they were due have a near miss. The other failed trips set out
  too late. (near_miss)
- A *near miss* is one step, between two decks that weren't touching, that would have made the trip
  on time from where and when it really began. Its gap is between the decks' edges, at the wider end
  of its tick, rounded up to a meter. Of all such steps the least gap wins, then the earliest, and
  then the list's order of the raft left and of the raft reached. (reach, near_miss)
- Each of a day's near misses has one line in the Gazette, in that same order. A line lists just the
  residents who had that near miss, once each and in the harbor's order. It offers to watch its
  first resident's first trip with that near miss. (miss_report)

**The pilot and your best**

- Of the rafts that aren't marked or moored as the pilot would have them, the pilot marks the first
  whose spot is free, or else the first. (advice)
- The rafts in a mark's way are exactly the others whose anchors are under 180 m from it, in the
  list's order. An anchor that's dropped on its mark lands there exactly when none is in the way.
  (advice)
- A best's plan is lawful, solves its harbor, and uses exactly the best's length of chain. A best
  that was saved with a plan counts exactly when that plan is lawful and solves its harbor. (best)
- A plan that you keep becomes the best exactly when it solves its harbor and improves on the best:
  there's none yet, or it uses less chain, or it matches a best that has no plan. So on any other
  tie, the earlier plan stays. Other harbors are left alone. Neither keeping a plan nor changing
  harbors loses a best or makes it worse, though [storage can](#limits). (progress)

### These are only tested

- The proofs don't cover **how rafts move.** They only say where a raft can't be, and only at each
  tick.
- They don't cover **the report's wording.** They settle who is in each notice or near miss, and
  what happened to them, but not that its sentence prints the right raft, time or gap, or has no
  extra names. Nor do they cover the score's number of good days, or the rest of a diary, such as
  its waiting times and how its trips are gathered into a day.
- They don't say **where an anchor lands** if it's dropped off the grid or on an unlawful spot.
- Tests show that **the pilot's plans** are lawful and solve their harbors, and that no harbor
  starts out solved. The proofs about marks take it that those plans are lawful.
- **All that the page shows and does** is only tested, including the controls, watching a trip and
  placing words. So are passing the plan in use to the rules, when a plan is kept, which plan Undo
  or "Back to my best" brings back, and a plan's way through storage or the address. The chart, the
  threads, the head counts and the diary are tested to show the same way, which they all take from
  one list.

Slips, double presses, swipes and drags that are given up are tried in Chromium, on each kind of
handle. Sessions of edits, links, Undo, going back to the best and reloads in two tabs are compared
at every step with a model of what's shown and what's saved, and of the link's warning.

As a second check on the proofs, arrivals, ways and verdicts are compared with a plain model, and
decks are measured against each other and the shore. That's done on 250 fixed plans, and on
generated ones that are near the pilot's, near the starting one, scattered or huddled. Near misses
are compared with a model of their own, on the starting plans and generated ones.

### These are checked, and not proved

A saved or shared plan is checked against the bylaws as it's opened, and isn't used if it breaks
one. The build checks the starting plans. Indexes, sums and `require` lines that the compiler can't
prove are checked at run time. The claims are about calls that return, and none says that the page
never panics.

## The rest of the rules

Two of these must always hold:

- **A press that only selects, watches or scrolls, or a drag that's given up, changes no plan,**
  saves none and is no step for Undo.
- **Whenever a link's plan is on show in place of yours, the page says so.**

### The tide and the residents

- A day runs from 04:00 to 04:00, and nobody crosses between 04:00 and 06:00.
- The current turns full circle in 12 h 25 min. Chains don't tangle, but rafts push each other aside
  or jam. Jammed rafts stay where they stop, even with open water between them.
- Residents don't plan ahead, so they'll go to work with no way back. Crossings aren't scored.
- An errand has no opening hours, only an hour that it's due by. An evening pint counts at 06:00.

### Moving anchors and chains

- To move an anchor, drag it, its raft or its raft's name. You can also click the water, or use the
  arrow keys. To measure out chain, use the raft's slider or drag its gold circle.
- A press on a raft, a name, an anchor or the gold circle only selects until it has been 8 px from
  where it began, or 3 px for a mouse. From then on it's a drag, and can come back to make the
  smallest move.
- Escape, Undo or Redo gives up a drag. It stays given up until you let go, and a slider shows the
  chain in use.
- The headline by the score keeps its height while a slider is dragged, so that the sliders stay
  put. A longer one is cut short until you let go.
- A swipe from the water, the shore or a fixed raft scrolls the page. But a swipe on the water of
  under about 15 px is a tap, and drops the anchor.
- A double click or tap works nothing that its first press brought under the pointer. If a button
  has moved or gone, a press within 48 px and half a second of the first is dropped, unless a key
  came between them.

### Reading the report

- The report follows every change. The roll call has everyone's times, and pressing a name opens
  that person's diary. Drag a mouse along the threads to go to any moment.
- The Gazette shows three near misses to a day until you ask for more. If only one day has any, the
  other says "None."
- Press a near miss, in the Gazette or a diary, to watch its trip. The clock stops at its time, the
  chart outlines the two decks, and a line under the chart follows the gap as you change the plan.
  Closing one gap may open another, so keep an eye on the score.
- "Stop watching", leaving the harbor or reloading ends the watch, which isn't saved or shared.
- The selected raft's meetings are outlined among the threads. Under the lanes they're drawn again,
  in a named row for each other raft.

### Saving, Undo and links

- The browser saves one plan and one best for each harbor. "Start over" leaves the best alone, and
  "Back to my best" makes the plan that earned it yours again, as one step.
- Undo's history ends when you reload or leave the harbor, or another tab changes that harbor's
  plan.
- "Share this plan" gives you a link. Opening one leaves your own plan and your best alone, but once
  you change its plan, that's saved in place of yours.
- A warning above the chart says so for as long as the link's plan is on show, and through a drag
  until you let go. Its room stays until you leave the harbor or reload, so that nothing moves as it
  goes or as Undo brings it back.

### Where words go

- On a phone, every harbor's tab is in sight, and the rafts' names are drawn large.
- Those large names, the labels of a near miss and the pilot's words stay on the chart, each in the
  nearest place that has room. While there's room, they keep clear of each other, the anchors and
  the rafts' names. So they shift as rafts pass, and with many marks on a phone, some lie well away,
  at the end of a line.
- A pilot's mark whose spot isn't free is a red cross, and names the rafts in the way.
- A near miss's outlines are named, except while the clock is stopped and shows its time. The rafts
  are in their outlines then, and their own names serve. The outlines pass behind those, and on a
  phone each name goes on the side away from the gap if there's room.
- An hour's mark is left out if it would overlap an earlier one, a large name or a near miss's
  label.
- In the rows under the lanes, a meeting has the other raft's name inside it if that fits, or else
  just after or before it, so that no meeting's edge runs through the letters. Meetings that are too
  close together to have one each share a name. If a whole tide goes by with no room for one, it's
  laid over the meetings, and blanks out the edges behind it.

### Limits

The first four are known bugs.

- Undo keeps 1,000 steps, so after that many changes to a link's plan, your own is gone.
- A finger can't drag along the threads, and a scroll that starts on them sets the clock.
- If the clipboard is refused, the link to copy and its × can run off the screen.
- On a phone, dragging a very short chain's gold circle moves the anchor.
- The page has only been tried in Chromium, and touch only in its emulation.
- A name's width under the lanes is reckoned from its number of letters, so a very wide font could
  still reach a meeting's edge.
- If the saved progress can't be read, every harbor loses its plan and its best, with no message.
  One chain that's been edited by hand to 305 m is enough.
- A browser has no lock on its storage, so if two tabs save within a few milliseconds of each other,
  one of the saves can be lost.
- A best that was saved with no plan is taken on trust, since earlier versions of the page kept only
  the length. It stands, without "Back to my best", until you match or beat it. So someone who edits
  their browser's storage can give themselves any score. If a tab that's still running an earlier
  version saves, the bests keep their lengths but lose their plans.

## The code

It's all in site/src.

- **rules/** has plain functions, with no vars or views. Start at outcome.stet, which turns a plan
  into frames, a logbook and journeys. near_miss.stet reads those, and can't change them. The lemmas
  that only serve a proof are in proofs/.
- **state/** has the vars. planner.stet says how your own plan, a link's and a drag's lie over each
  other, and grip.stet has every drag that changes the plan.
- **views/** draws them. chart_pointer.stet hears the pointer on the chart, and placing.stet decides
  where the chart's words go. loom.stet lays out the threads, whose parts are in threads/.

The page's tests share three files of helpers in views/. setups.tests opens a page, hands.tests
presses and drags on it, and readings.tests reads it back.

The page uses Stet's look, data table, tabs, dialog, toasts, tooltips, shortcuts, icons and undo. It
leaves out extra/zoomable, since a drag and the arrow keys already move anchors on the chart, and
extra/panes, since the chart has a fixed shape and the page scrolls. A link's warning isn't a toast,
since it has to stay and cover nothing.
