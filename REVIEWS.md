# Reviews

## 2027-01-08, of commit 0ba780d

Four bugs, all in the controls. None was found in the rules. Each was seen in Chromium, both under
`stet run` and in the built site. Touch was Chromium's emulation, and not a real device.

### Bugs, worst first

**1. A double click on a near miss changes a chain, and saves it.**

- Input: with nothing saved, open Herring Sound in a 1366 × 650 window. Scroll until Tuesday's near
  miss, "Tally House to Rope Works, 16 m apart at 22:00", is 270 px from the top. Double-click it
  at (1080, 270).
- Right: the trip is watched, and the plan is left alone. README.md says that a watch is "no step
  for Undo, and isn't saved".
- Seen: the page jumps to the chart, and the second press sets Sprat School's slider from 50 m to
  145 m. That's saved, the score falls from 8 good days to 4, and the watch reads "18 m apart at
  20:25". Under a friend's link, the changed plan replaces the player's own, and after a reload
  theirs is gone.
- It happens with the presses 20 to 320 ms apart, and also in Grand Roads at 1440 × 900, and by a
  double tap at the foot of a 390 × 800 phone. In a test, `tab.double_click` doesn't show it. Use
  `point_at`, and then `pointer_down` and `pointer_up` twice.

**2. Undo forgets all but the last 1,000 steps, so a player's own plan can be lost under a link.**

- Input: in Herring Sound, drop Kipper Row's anchor at 200, 300. Open
  `?plan=herring-sound_520.310.270_750.290.100_580.130.50_760.470.20`. On Rope Works' slider, hold
  Right and Left in turn, from end to end, 18 times in all. That's 1,008 steps, or about 35 seconds
  at 30 repeats a second. Then press Undo until it's disabled.
- Right: the player's own plan comes back. README.md says that Undo "lasts until you reload or leave
  the harbor", and the link's notice says "Undo brings yours back".
- Seen: Undo stops after 1,000 steps, at the friend's plan with Rope Works on 60 m. The player's own
  is no longer in storage, and nothing warned of it.

**3. On a phone held sideways, pressing a near miss leaves the player stuck on the chart.**

- Input: on an 844 × 390 touch screen, tap Herring Sound's first near miss. Then swipe up or down.
- Right: the page scrolls, so that the player can reach the watch's line, the sliders and Undo.
- Seen: the chart fills the screen from top to bottom, with no button or slider in sight, and a swipe
  on it scrolls nothing. Only one that starts in the 10 px margin at the screen's side does.

**4. A finger can't drag along the threads.**

- Input: on an 1180 × 820 touch screen, where the threads fit without scrolling, drag a finger along
  Herring Sound's threads from x = 200 to x = 350.
- Right: the clock follows to about Monday 14:05, as it does for a mouse. README.md says "drag along
  the threads to any moment".
- Seen: the clock stops at 07:40, just after where the finger came down. Also, a swipe that only
  scrolls the page sets the clock if it starts on the threads. At 390 × 800, that took it from a
  watched near miss's 08:55 to 14:10.

### For the owner to decide

These are gaps, and not counted as bugs.

- **Should one unreadable plan cost every harbor its plan and its best?** With a chain of 305 m
  written by hand into The Gut's saved plan, Herring Sound's plan and best vanished too, with no
  message. The old text is kept under `moorings.unread`, but the page can't bring it back.
- **Is it all right that two tabs can lose a save?** When tabs in different harbors saved at the same
  instant, one plan was lost in 6 tries of 6. At 30 ms apart, none was. A person could hardly do it.
- **Should a best with no plan still be trusted?** A hand-written one gives "Your best, -5 m of chain,
  beats the pilot's 440 m", which no plan can replace. A save in the earlier version's form takes
  away "Back to my best", as README.md warns.

### What was tried, and held

- The page was compared with a separate model, written for this review, on 250 plans over all five
  harbors: the pilot's, the starting ones, and random ones, some with only the longest and shortest
  chains. Every diary line, every near miss in the diaries and the score agreed. So did the rafts'
  places, the head counts and the counters, at six times each. The diaries also agreed for the
  ticket's five links.
- Of 1,240 names in the rows under the lanes, none had an edge showing through it. Nor did 588 more
  in a monospace font.
- Drags that leave the chart or are given up, a fixed raft, a scroll that starts on a slider, keys
  after the focus is lost or while the help is open, and a double click on "Next harbor".
- Broken links, full storage, and coming Back to the page after another tab has changed the plan.
- Jams, which the owner has already accepted. The longest that a raft lay still, in the model's runs
  of 1,500 plans, was about four hours.
