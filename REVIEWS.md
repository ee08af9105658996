# Reviews

## 2027-01-08, at a7910ac

I read the rules, the claims and the page, and drove the built page in Chromium by pointer and
keyboard. Places are in the map's meters, which are six to a pixel in a window of 1200 by 600. Each
case starts on the sample's first day, paused, unless it says otherwise.

These were right:

- 6,415 random edits over 150 days with 2,000 guests (lifts, runs, splits, grades, chairs, closing
  times, removals and Undo). After each, the signs were within 15 seconds of a freshly built
  resort's, and the counts of runs were the same. Every guest was accounted for each evening, and
  nobody was rescued the day after.
- Pictures of the evening and of midnight, where the signs and the runs' colors are plain.
- A double click on Play to evening at 10:00, and the notice when the browser's storage is full.
- A plan of 1,006 pieces, which opens in 2 s and plays to evening in 11 s.

### Bugs

**1. A replaced resort can be lost while the page is still open.**

- Input: draw a lift, press "Restore the sample resort", and agree. Then make 100 changes, and press
  Undo until it's disabled. I used the arrow keys on Last Chair's closing time, where each press is
  a change.
- Right: the resort comes back. The dialog says "Undo can bring it back, but only until you close or
  reload this page", and README.md says "Undo lasts until the page is closed". Neither gives any
  other limit, and the viewer agreed on that promise.
- Seen: Undo stops after 100 steps, at the sample. The viewer's resort is gone, with no warning.
- One change in a second tab also loses it. After the Restore, post Home Run Blue in another tab.
  The first tab's Undo is disabled, and the second's only goes back to the sample.

**2. Resting guests sit through their last safe departure, and have to be rescued.**

- Input: at 12:00, set Last Chair to close at 12:15, and press Play to evening.
- Right: those who are resting where the sign hasn't yet passed leave in time. The sign at Last
  Chair's foot says 12:15, so the change has left them a way home. README.md says "Nobody gives up a
  way home". It has guests finish a run, a ride or a line after a change, but not a rest.
- Seen: "631 had to be rescued". Of those, 626 were resting at 12:00 at a junction whose new last
  safe departure was still to come. They rested past it, and then called the patrol.

**3. A run that's drawn exactly over part of another can't be opened, and its button changes the
other run.** It takes the very same points, as two straight lines can have.

- Input: clear the mountain, and draw a lift from the village to (3650, 2300). Draw a straight run
  back to the village (Fox), and another from (3650, 2660) to the village (Otter). Click the
  junction at (3650, 2660), press Otter, and post it Black.
- Right: Otter's card opens and Otter is posted, or else Otter is refused with "There's one there
  already". TICKET.md says that the cards, the signs and the guests go by the same grade for a run.
- Seen: Fox's card opens, and Fox is posted. The only card for that snow says "Black run", while
  beginners still have 2 runs, no trap and a sign of 17:27, and "go by Otter". Pressing Otter and
  then Remove removes Fox's lower half, and leaves Otter. A reload doesn't help.

### For the owner to decide

Each of these follows a rule in README.md, but could hurt or mislead a user.

1. **Undoing a split sends beginners down a run that's shown as black.** At 10:00, draw a lift from
   (3130, 1990) to (3322, 1471) on Couloir, whose lower half is green. Press Undo at 12:00. Couloir
   is one black run again, and 131 beginners still set off down its lower half. If it's then posted
   Black, which it already is, 237 guests are rescued, where otherwise nobody is.
2. **Late in the day, a double click on Play to evening plays two days.** At 16:31, the rest of the
   day took 150 ms. A second click after 200 ms played day 2, and day 1's card and report were gone.
3. **Guests in a line ride into a trap that they had time to avoid.** At 12:12, remove Glide and
   Flame, and set Last Chair to close at 12:15. Of the 367 in Marmot's line, 157 were rescued, since
   they only decide when their chair comes.
4. **Posting a grade can strand guests with no warning.** Post Balcony Blue at 10:00, and 1,873 are
   rescued. No run can be posted easier than its slope, which is README.md's open question.
5. **Choosing a grade by the arrow keys takes several steps of Undo.** Each grade on the way is
   posted, so going from "By its slope" to Red on Balcony takes three.
6. **Lifts take guests after closing.** Give Lakeside double chairs at 15:30, and 130 guests join a
   line after it has closed, the last at 16:05.
7. **A damaged plan gives the sample, with no notice.** I cut the saved text short. A plan that's
   edited by hand can be graded too easy: a run of two points from the summit to the village is red,
   and is black if it's drawn.
8. **Panels cover some signs.** At 1280 by 720, the evening's card hides two in the east valley
   until it's closed. At 390 by 800, the summit's is under the ability cards.

## 2027-01-08, a second look, at a9b7e43

I looked where the review above didn't: touch, drawing while zoomed, sharp turns, and which line the
guests choose. I saw each bug in the built page in Chromium, and touch was Chromium's emulation of
it. Places, the window and the starting point are as above, unless a case says otherwise.

These were right:

- 1,569 random clicks, drags and keys over dozens of days, with 30,000 guests. The page raised no
  error, and the tally came to 30,000 after each.
- Drawing by finger, a pinch or a canceled touch in the middle of a line, and a drag that ends on a
  panel.
- Leaving the page, changing the plan in another tab, and coming Back. Nothing was lost.
- Typing a letter in the Grade list, and Ctrl+Z from it.
- Two days running whose lines lasted past the next dawn, and pictures of a followed guest and of a
  night with a lift but no runs, on a software GPU.

### Bugs

**1. On a phone, one tap on the map can remove a run, or change a lift's closing time.**

- Input: on a touch screen of 390 by 800, pinch to twice the size, so that Home Run passes about
  615 pixels from the top. With Look, tap it there once. I tapped (3472, 2707), at pixel (151, 605).
- Right: its card opens and the plan stays as it is, which is what a mouse's click there does.
- Seen: Home Run is removed, with no card and no notice. That's saved, so after a reload Undo can't
  bring it back. The place that was tapped is where the card's Remove button would be.
- It doesn't take a zoom. At 390 by 664, tap Woodpecker at pixel (180, 448). Its card opens, and it
  now closes at 14:30 and not 16:30. Taps on Sunset and Snowdrop moved their closing times too.

**2. Zooming while drawing pulls a line's start off its junction, and nobody can ride the lift.**

- Input: with Lift, press 12 pixels below the village, at (3650, 3092), and drag to (4130, 1960).
  The hint says 1,163 m, which is from the village. Turn the wheel three notches in, to place the
  top, and let go. The pen does the same if + is pressed between the two Enters.
- Right: the lift starts at the village, where it had snapped. Without the zoom it does, gives
  26,027 rides, and brings the average time in line from 98 down to 89 minutes.
- Seen: its foot is built 72 m from the village, and is out of the window by then. There's no trap
  or warning, and its sign says 16:00. It gives no rides, and the evening's card still says 98.

**3. Guests join an hour's line to get home, when a four-minute one is a short run away.**

- Input: draw a lift from (5760, 2960) to (4770, 2020), and make it a gondola (Falcon). Give Last
  Chair double chairs. Both close at 16:00, and end at the same station. Play on.
- Right: guests at Last Chair's foot take Lakeshore, which is green and under 7 minutes long, and
  then Falcon. SPEC.md says that they "avoid long lines".
- Seen: at 15:44, Last Chair's line is 58 minutes and Falcon's is 4. Last Chair's grows to 94, while
  Falcon's never passes 6. The card says "Long lines made 500 late". On a whole day of that plan,
  1,856 guests joined a line of over 30 minutes there while they still had time to reach Falcon.
- So a designer is taught the wrong thing. Keep Last Chair open until 16:15, and 2,854 are late,
  with a line of 184 minutes. Close it at 15:45, and nobody is late, with no line over 13.

**4. A sharp switchback is graded by a few meters at its turn, so a green run comes out red.**

- Input: clear the mountain, and draw a run by way of (1200, 1260), (1440, 1296) and (1200, 1332),
  moving the pointer a pixel at a time.
- Right: green. README.md says that "its steepest 30 m stretch gives its grade", and no 30 m of the
  run that's built drops more than 20%. The tool's own hint is "Cross the slope to keep it gentle".
- Seen: "Red run, 434 m long, 44% at its steepest", which shuts out beginners and intermediates, and
  can't be posted any easier. The 44% is of 8 m, from (1411, 1292) to (1411, 1300). A switchback
  that drops farther, by (1440, 1320) to (1200, 1380), is "Green run, 423 m long, 22%".

**5. Zoomed in, a line that ends in the very middle of a run often doesn't join it.**

- Input: turn the wheel five notches in over (3475, 2514), which is on Home Run's center line. That
  isn't quite as close as Follow zooms. Draw a run from the junction at (3640, 2130), by way of
  (3600, 2300), to that place.
- Right: it joins Home Run and splits it, as it does at four notches or with no zoom. Lift's hint
  says "The ends snap to junctions and runs", and a lift's foot fails to join there too.
- Seen: Home Run isn't split, and the new run ends in a trap for every ability, on Home Run's snow.
  At the closest zoom, 59% of the length of the sample's center lines can't be joined.

### For the owner to decide

1. **In a short window, the evening's card pushes the toolbar over the clock.** On a phone that's
   held sideways (844 by 390), Play and Play to evening can't be pressed until the card is closed. A
   lift's card covers them too.
2. **A time on the next morning isn't marked as such.** After a line of 890 minutes, the card says
   "Last back 7:56" and the clock says "7:56 Day 1", which read as before that day's opening.
