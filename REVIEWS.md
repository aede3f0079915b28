# Reviews

Bugs 1, 3, 5, 6 and 7 have since been fixed. Bugs 2, 4, 8 and 9 are open.

## 2027-01-08, of commit 0ba780d

Four bugs, all in the controls. None was found in the rules. Each was seen in Chromium, both under
`stet run` and in the built site. Touch was Chromium's emulation, and not a real device.

### Bugs, worst first

**1. A double click on a near miss changes a chain, and saves it.**

- Input: with nothing saved, open Herring Sound in a 1366 × 650 window. Scroll until Tuesday's near
  miss, "Tally House to Rope Works, 16 m apart at 22:00", is 270 px from the top. Double-click it
  at (1080, 270).
- Right: the trip is watched, and the plan is left alone. README.md says that a watch is "no step
  for Undo, and isn't saved".
- Seen: the page jumps to the chart, and the second press sets Sprat School's slider from 50 m to
  145 m. That's saved, the score falls from 8 good days to 4, and the watch reads "18 m apart at
  20:25". Under a friend's link, the changed plan replaces the player's own, and after a reload
  theirs is gone.
- It happens with the presses 20 to 320 ms apart, and also in Grand Roads at 1440 × 900, and by a
  double tap at the foot of a 390 × 800 phone. In a test, `tab.double_click` doesn't show it. Use
  `point_at`, and then `pointer_down` and `pointer_up` twice.

**2. Undo forgets all but the last 1,000 steps, so a player's own plan can be lost under a link.**

- Input: in Herring Sound, drop Kipper Row's anchor at 200, 300. Open
  `?plan=herring-sound_520.310.270_750.290.100_580.130.50_760.470.20`. On Rope Works' slider, hold
  Right and Left in turn, from end to end, 18 times in all. That's 1,008 steps, or about 35 seconds
  at 30 repeats a second. Then press Undo until it's disabled.
- Right: the player's own plan comes back. README.md says that Undo "lasts until you reload or leave
  the harbor", and the link's notice says "Undo brings yours back".
- Seen: Undo stops after 1,000 steps, at the friend's plan with Rope Works on 60 m. The player's own
  is no longer in storage, and nothing warned of it.

**3. On a phone held sideways, pressing a near miss leaves the player stuck on the chart.**

- Input: on an 844 × 390 touch screen, tap Herring Sound's first near miss. Then swipe up or down.
- Right: the page scrolls, so that the player can reach the watch's line, the sliders and Undo.
- Seen: the chart fills the screen from top to bottom, with no button or slider in sight, and a swipe
  on it scrolls nothing. Only one that starts in the 10 px margin at the screen's side does.

**4. A finger can't drag along the threads.**

- Input: on an 1180 × 820 touch screen, where the threads fit without scrolling, drag a finger along
  Herring Sound's threads from x = 200 to x = 350.
- Right: the clock follows to about Monday 14:05, as it does for a mouse. README.md says "drag along
  the threads to any moment".
- Seen: the clock stops at 07:40, just after where the finger came down. Also, a swipe that only
  scrolls the page sets the clock if it starts on the threads. At 390 × 800, that took it from a
  watched near miss's 08:55 to 14:10.

### For the owner to decide

These are gaps, and not counted as bugs.

- **Should one unreadable plan cost every harbor its plan and its best?** With a chain of 305 m
  written by hand into The Gut's saved plan, Herring Sound's plan and best vanished too, with no
  message. The old text is kept under `moorings.unread`, but the page can't bring it back.
- **Is it all right that two tabs can lose a save?** When tabs in different harbors saved at the same
  instant, one plan was lost in 6 tries of 6. At 30 ms apart, none was. A person could hardly do it.
- **Should a best with no plan still be trusted?** A hand-written one gives "Your best, -5 m of chain,
  beats the pilot's 440 m", which no plan can replace. A save in the earlier version's form takes
  away "Back to my best", as README.md warns.

### What was tried, and held

- The page was compared with a separate model, written for this review, on 250 plans over all five
  harbors: the pilot's, the starting ones, and random ones, some with only the longest and shortest
  chains. Every diary line, every near miss in the diaries and the score agreed. So did the rafts'
  places, the head counts and the counters, at six times each. The diaries also agreed for the
  ticket's five links.
- Of 1,240 names in the rows under the lanes, none had an edge showing through it. Nor did 588 more
  in a monospace font.
- Drags that leave the chart or are given up, a fixed raft, a scroll that starts on a slider, keys
  after the focus is lost or while the help is open, and a double click on "Next harbor".
- Broken links, full storage, and coming Back to the page after another tab has changed the plan.
- Jams, which the owner has already accepted. The longest that a raft lay still, in the model's runs
  of 1,500 plans, was about four hours.

## 2027-01-08, a second review, of commit 1a2df1a

Five more bugs, numbered on from those above, which are still open. All are in the controls and the
notices. Each was seen in the built site, in Chromium. Touch was emulated, and "a phone" is 390 × 800.

Bugs 5 to 7 begin the same way. With nothing saved, drop Kipper Row's anchor at 200, 300 in Herring
Sound, so that there's a plan of your own to lose.

### Bugs, worst first

**5. Escape doesn't give up a slider's drag, unless the mouse then keeps perfectly still.**

- Input: open `?plan=herring-sound_520.310.270_750.290.100_580.130.50_760.470.20`. Drag Kipper Row's
  slider from 270 m to 130 m, and press Escape with the button still down. Move the mouse 1 px down,
  and let go.
- Right: the chain stays at 270 m, and nothing is saved. "How to play" says "Escape gives up a drag",
  and the same steps on the anchor or the gold circle do give it up.
- Seen: the chain goes back to 270 m at Escape, and then to 130 m again. That's saved in place of the
  player's own plan, which is gone after a reload. Ctrl+Z in place of Escape does the same.

**6. On a phone, a tap on a raft moves its anchor if the finger slips by 2 px.**

- Input: open `?plan=herring-sound_520.310.255_750.290.100_580.130.50_760.470.20`. To select Tally
  House, touch the middle of its deck at (288, 262), and lift at (288, 260).
- Right: the raft is selected, and the plan is left alone, as it is when the finger doesn't slip.
  The browser itself counts this as a tap, and sends a click.
- Seen: the anchor moves from 750, 290 to 750, 280, and the score falls from 12 good days to 8.
  That's saved in place of the player's own plan, which is gone after a reload. Likewise, in the
  starting plan, a tap at (114, 280), beside the gold circle, that slips 1 px takes Kipper Row's
  chain from 200 m to 220 m.

**7. A link that's opened in a background tab never shows its warning.**

- Input: open bug 5's link in a background tab, and go to that tab six seconds later. Click the water
  at 400, 400, and close the tab.
- Right: the player is told "This plan came from a link. Changing it replaces yours", as they are in
  a tab that opens in front. It's the page's only warning that their plan is at stake.
- Seen: the notice came and went while the tab was hidden. Neither the page nor its address says
  that the plan is a link's. The click replaces the player's own plan with no message, in their first
  tab too, where Undo is then disabled.

**8. If the clipboard is refused, the link to copy runs off the screen, and so does its × button.**

- Input: deny the site the clipboard. In Grand Roads, press "Share this plan".
- Right: the whole link can be read, and the notice can be closed.
- Seen: in a 1366 × 768 window, the link is cut off in its fourth mooring of eight, and the × is at
  x = 1694. A triple click does still select it all. On a phone, both lines are cut off, and the
  × is at x = 833, where no swipe reaches it. The notice stays, over the foot of the screen, and
  through a change of harbor. Herring Sound's and The Gut's links overflow too.

**9. On a phone, dragging a short chain's gold circle moves the anchor.**

- Input: in Grand Roads as it starts, select Bilge Rat. Put a finger on the east side of its gold
  circle, which is in plain sight at 1010, 300, and drag it 16 px east.
- Right: the chain goes from 40 m to about 90 m. README.md and the page both say to drag the gold
  circle to measure out chain.
- Seen: the chain stays at 40 m, and the anchor moves from 970, 300 to 1020, 300.

**Bug 1 has a second way in.** On a phone, in Herring Sound as it starts, double-tap the middle of
"Back to the harbor" at the foot of "How to play". The second tap sets Kipper Row's chain from 200 m
to 70 m, and that's saved.

### For the owner to decide

- **Should pressing a name in the roll call bring that diary into view?** It opens out of sight, so
  the press seems only to light up the name. It's over 1,000 px above a phone's screen for Finn, and
  about 500 px above a 1366 × 768 window for Mina.
- **Should a pinch on the chart zoom?** It doesn't, and if the first finger lands on a raft, it drags
  that raft's anchor and saves the plan. One pinch moved Tally House's by nearly 150 m.

### What was tried, and held

The first review compared the rules with a model, so this one read them and didn't do that again.

- 2,400 random steps at four screen sizes, by mouse, keys and touch, with a second finger, a right
  click or a turn of the screen in mid-drag. After each, the plan on show was the saved one, the
  sliders agreed with it, no best had got worse, and nothing had panicked.
- Steady taps on decks and names, with fingers up to 40 px wide, selected the right raft and changed
  nothing.
- Links with numbers past 2^53 and 2^64, bad percent signs, other parameters or `/index.html`.
  Storage that's forbidden, which gets a notice. Sharing over plain HTTP.
- Dark mode, windows from 320 to 2,560 px wide, and sorting the roll call before pressing a name.
- With anchors in the corners on 300 m chains, no deck crossed the drawn coast at any tick.
- With Grand Roads' eight marks on show, the tides ran at 60 frames a second, and at about 25 with
  the processor slowed four times.
