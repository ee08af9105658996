# Reviews

## 2027-01-08, at a7910ac

I read the rules, the claims and the page, and drove the built page in Chromium by pointer and
keyboard. Places are in the map's meters, which are six to a pixel in a window of 1200 by 600. Each
case starts on the sample's first day, paused, unless it says otherwise.

These were right:

- 6,415 random edits over 150 days with 2,000 guests (lifts, runs, splits, grades, chairs, closing
  times, removals and Undo). After each, the signs were within 15 seconds of a freshly built
  resort's, and the counts of runs were the same. Every guest was accounted for each evening, and
  nobody was rescued the day after.
- Pictures of the evening and of midnight, where the signs and the runs' colors are plain.
- A double click on Play to evening at 10:00, and the notice when the browser's storage is full.
- A plan of 1,006 pieces, which opens in 2 s and plays to evening in 11 s.

### Bugs

**1. A replaced resort can be lost while the page is still open.**

- Input: draw a lift, press "Restore the sample resort", and agree. Then make 100 changes, and press
  Undo until it's disabled. I used the arrow keys on Last Chair's closing time, where each press is
  a change.
- Right: the resort comes back. The dialog says "Undo can bring it back, but only until you close or
  reload this page", and README.md says "Undo lasts until the page is closed". Neither gives any
  other limit, and the viewer agreed on that promise.
- Seen: Undo stops after 100 steps, at the sample. The viewer's resort is gone, with no warning.
- One change in a second tab also loses it. After the Restore, post Home Run Blue in another tab.
  The first tab's Undo is disabled, and the second's only goes back to the sample.

**2. Resting guests sit through their last safe departure, and have to be rescued.**

- Input: at 12:00, set Last Chair to close at 12:15, and press Play to evening.
- Right: those who are resting where the sign hasn't yet passed leave in time. The sign at Last
  Chair's foot says 12:15, so the change has left them a way home. README.md says "Nobody gives up a
  way home". It has guests finish a run, a ride or a line after a change, but not a rest.
- Seen: "631 had to be rescued". Of those, 626 were resting at 12:00 at a junction whose new last
  safe departure was still to come. They rested past it, and then called the patrol.

**3. A run that's drawn exactly over part of another can't be opened, and its button changes the
other run.** It takes the very same points, as two straight lines can have.

- Input: clear the mountain, and draw a lift from the village to (3650, 2300). Draw a straight run
  back to the village (Fox), and another from (3650, 2660) to the village (Otter). Click the
  junction at (3650, 2660), press Otter, and post it Black.
- Right: Otter's card opens and Otter is posted, or else Otter is refused with "There's one there
  already". TICKET.md says that the cards, the signs and the guests go by the same grade for a run.
- Seen: Fox's card opens, and Fox is posted. The only card for that snow says "Black run", while
  beginners still have 2 runs, no trap and a sign of 17:27, and "go by Otter". Pressing Otter and
  then Remove removes Fox's lower half, and leaves Otter. A reload doesn't help.

### For the owner to decide

Each of these follows a rule in README.md, but could hurt or mislead a user.

1. **Undoing a split sends beginners down a run that's shown as black.** At 10:00, draw a lift from
   (3130, 1990) to (3322, 1471) on Couloir, whose lower half is green. Press Undo at 12:00. Couloir
   is one black run again, and 131 beginners still set off down its lower half. If it's then posted
   Black, which it already is, 237 guests are rescued, where otherwise nobody is.
2. **Late in the day, a double click on Play to evening plays two days.** At 16:31, the rest of the
   day took 150 ms. A second click after 200 ms played day 2, and day 1's card and report were gone.
3. **Guests in a line ride into a trap that they had time to avoid.** At 12:12, remove Glide and
   Flame, and set Last Chair to close at 12:15. Of the 367 in Marmot's line, 157 were rescued, since
   they only decide when their chair comes.
4. **Posting a grade can strand guests with no warning.** Post Balcony Blue at 10:00, and 1,873 are
   rescued. No run can be posted easier than its slope, which is README.md's open question.
5. **Choosing a grade by the arrow keys takes several steps of Undo.** Each grade on the way is
   posted, so going from "By its slope" to Red on Balcony takes three.
6. **Lifts take guests after closing.** Give Lakeside double chairs at 15:30, and 130 guests join a
   line after it has closed, the last at 16:05.
7. **A damaged plan gives the sample, with no notice.** I cut the saved text short. A plan that's
   edited by hand can be graded too easy: a run of two points from the summit to the village is red,
   and is black if it's drawn.
8. **Panels cover some signs.** At 1280 by 720, the evening's card hides two in the east valley
   until it's closed. At 390 by 800, the summit's is under the ability cards.
