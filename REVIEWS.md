# Reviews

## 2027-01-09, of 25bc66c

A place is (column, row) on the map. Each bug was seen on the page, in Chromium with a software GPU.

### Bugs, worst first

1. **Dragging one cloud can move another, and lose the trial.** On The Knoll, with Rain, press
   (54, 40) to call a cloud to the violet lake, as the hint says. Drag the other cloud to (54, 55),
   and fast forward for 5 seconds, so that a trial is running. Now press on the middle of that
   second cloud, which is drawn at (54, 46), and drag to (105, 50).
   - *Right:* the cloud under the pointer moves, since README.md says "drag a cloud". The first one
     stays over the lake. With neither moved, this trial passes.
   - *Seen:* the cloud that was pressed stayed put, and the first one left the lake for (105, 50).
     Undo was disabled. The trial then "fell in the dry season of year 1, after 30 seconds". With
     the clouds at (54, 40) and (60, 54), a drag from (60, 45) takes the wrong one too.

2. **In a small window, Undo and Redo can't be clicked.** Make the window 683 × 657, which is half
   of a small laptop's screen, dig anywhere, and click Undo.
   - *Right:* the stroke is taken back, and the controls are clear of the side panel, as they are at
     390 × 800 and 1000 × 700.
   - *Seen:* the toolbar runs into the side panel, and the page doesn't scroll sideways. The
     barrow's figure and the news are printed over each other, and the click lands on the news. At
     800 × 600, Redo can't be clicked. The toolbar also runs over at 640 × 600 and 720 × 700.

3. **Three lakes on one island aren't recognized if that island is in a lake.** On Three Sisters,
   pause, and dig about 1,150 m³ from the sea, with brush 9 at (100, 68), (15, 12) and (60, 72).
   With brush 2, heap walls in the lake until they stand clear: along rows 45 and 51 from column 26
   to 44, and between those rows at columns 26, 32, 38 and 44. Then play.
   - *Right:* the trial starts. The card asks for "Three lakes on one island", and README.md says
     that an arrangement is recognized just when it's there, that a commission is judged on its
     words, and that extra lakes and islands do no harm. (The emblem does draw the island in the
     sea. If that's meant as a rule, no words say so.)
   - *Seen:* the tree lists three lakes of 16 m² on Plover Cay, but the emblem has "1 of 2 depths",
     and the trial stays at 0.

4. **In fast forward, a spade that's still held can cause a "fall".** On The Knoll, call a cloud to
   (54, 40), and fast forward for 5 seconds. Without slowing down, hold Dig at (50, 50), with
   brush 4, for 1.4 seconds.
   - *Right:* the trial starts over, and the card reports no fall. README.md says that a spade's
     restart isn't one, and counts running water as weather only "after a spade is lifted". The same
     stroke reports none at normal speed, or while paused.
   - *Seen:* with the button still down, the card said "The trial fell in the wet season of year 1,
     after 0 seconds, since Juniper Mere merged into Bramble Water."

### For the owner to decide

All of these were tried. README.md names the first four.

- **Should a tab that's out of date overwrite the saved map?** Work on Castaway in one tab, and close
  it. In an older tab that still shows The Knoll, call a cloud once. The work on Castaway is gone
  for good, and there's no warning.
- **Should choosing another map give up the last one?** Work on Castaway, look at The Lagoon, and
  reload. Undo is disabled, and Castaway begins afresh. There's no warning here either.
- **Should Restore fill a pit when the barrow is empty?** On Castaway, dig at (28, 24) for 10 steps,
  and heap it all at (60, 41). Sixty steps of Restore then leave the pit 1.4 m deep. So a cut whose
  earth went into good work can't be rubbed out without digging somewhere else.
- **May a gauge name water that the lake isn't spilling into?** With nothing touched, at step 211 of
  The Spillway, Otter Pool's gap "leads to The Sea" while its only spill is into Heron Tarn. Two
  lakes on Spectacles do likewise within a year.
- **Should the shortcuts work in the tree?** After a click on a name there, the tools' keys, P and F
  do nothing. So choosing a lake, pressing 6 and holding the map went on digging.
- **Should a key change a tool that's being held?** Hold Space with Dig, and press 6. The toolbar
  shows Restore, but it digs until Space is lifted.

### What else was tried

- 3,840 random strokes, of every spade, size and speed, on all seven commissions and Open water.
  Nothing panicked, earth and water always added up, and Restore kept its rules. After each stroke
  a save came back the same, and every gauge could be read, as could those of 300 new archipelagos.
- Forty years of waiting on each commission, which won none. Heavy digging in the sea, which lowered
  it by 37 cm until the next rains.
- Twenty sizes of window, letting go of a spade outside the map, and a full store, of which the page
  does warn.
- Damming The Lagoon and restoring it, three times while paused. The tree was right each time. The
  lineage writes an island's name several times over in one place, until time runs again.
- Not tried: a real GPU, a real touch screen, or any browser but Chromium.

## 2027-01-09, a second look, of 1d11b3b

The code is as it was, so all of the above still stands. This review looked at odd input from the
pointer, at the lineage, the news and the tree, and at play in real time. Each finding was seen on
the built page in Chromium, at 1366 × 657 unless it says otherwise. None of the bugs is grave, and
Undo takes back the earth that the first three move.

### Bugs, worst first

1. **Moving the mouse while a finger is down plows across the map.** On a touch screen (emulated, at
   1100 × 700), open The Knoll, pause, and choose Push. Rest a finger on (20, 41), and without
   pressing a button, move the mouse over (100, 41).
   - *Right:* the spade stays under the finger, which hasn't moved, so no ground changes.
   - *Seen:* a furrow over 2 m deep ran through both lakes. It changed 690 cells, from column 17 to
     104, and was saved.

2. **A spade goes on after its button is let go, if the right button is down.** On The Knoll, pause,
   zoom in on (20, 41), and hold Dig there. Press the right button, let go of the left, and drag 290
   pixels east.
   - *Right:* the digging stops with the left button. Help says that a drag with the right one pans.
   - *Seen:* the view stayed put, and the drag dug a trench to column 60. The barrow went from 312
     to 453 m³ after the left button was up.

3. **A double click in Maps uses the tool on the new map.** Open Maps, and double-click the middle
   of Castaway's card.
   - *Right:* Castaway opens untouched, as it does for one click.
   - *Seen:* with Rain, a cloud was moored at (74, 40), which is under the card. With Dig, 6 m³ was
     dug there, and Undo then stayed on Castaway and didn't go back to the map that was left.

4. **The lineage prints names over each other.** Open Nesting Dolls, touch nothing, and fast forward
   for 14 seconds.
   - *Right:* each name that's shown can be read.
   - *Seen:* "The Sea" and "Alder Isle" were 5.6 pixels apart, in type of 10.6. After as long on The
     Knoll, most of its ten names ran into a neighbor. Castaway and Spectacles do it in year 1 too.

### For the owner to decide

README.md names the gaps behind the second and third.

- **Should a cloud that's drawn over the violet lake be enough for The Knoll?** Its hint says to
  drag one "over" the lake, but a cloud is drawn 9 m north of its rain. Early in the first dry
  season, call one to (54, 49), so that it's drawn over the lake. It hadn't won by year 5, and the
  last trial fell after 53 seconds. Only the dashed ring shows why, and Help doesn't mention that.
- **Should a pond on a lake's own island count as its way out?** On The Knoll, dig at (44, 48) with
  brush 3 for a second. As year 1 ends, Bramble Water's gap is "2.61 m" and "leads to Newt Pool",
  which is that pit. The lake then swallows the pit, and rises to 3.37 m. Until it does, the gauge
  and the map hide the gap at 3.43 m, which is the one that limits the lake.
- **Should the news keep all that the lineage shows?** README.md gives both a year and a half, and
  says that the keys can read all that the lineage tells a mouse. But it promises only 500 events.
  After a minute of sweeping Push about The Knoll, 506 of the lineage's 855 ties weren't in the news.
- **Should zooming move a spade that's held?** On The Knoll, zoom right in on (20, 41), and hold Push
  near the east side of the view. Scroll all the way out, and move the mouse by a pixel. That plowed
  from column 42 to 103.
- **Should the tree make room for deep names?** Open water asks how deep you can nest them. Four
  moats on Nesting Dolls reached depth 9, where a name was cut short. In a save that I made by hand,
  depths 11 and 12 showed one letter each, and depth 13 no name at all.
- **Should The Spillway be won without one?** Call its clouds to (2, 2) and (60, 76), and wait. It
  passes in about three years, with no earth moved.

### What else was tried

- Real time, with the GPU's drawing switched off. It kept 30 steps a second, and 120 in fast
  forward. After a minute of Push, or two while paused, it still kept 30, and nothing panicked.
- Eleven damaged or odd saves: cut short, with no clouds or one far away, all dry, all at bedrock, a
  huge date and so on. The game went on each time. A pass kept one that another tab had just stored.
- Undo goes back just 20 strokes. Shortcuts work from the slider and from a button that has just been
  disabled, and not behind Help. `[` does nothing with AltGr or Option, which some keyboards need.
- A click or a tap outside Help closes it, and reaches nothing behind. The tree keeps its scroll and
  its closed branches as the map changes. A branch stays closed on the next map too.
- A pinch in fast forward turned the weather back by 48 steps, which did no harm.
- Through two years on each commission, the ground under a running spill's arrows never sloped back
  to its own lake. The Knoll was won by a cloud at three places on the lake, at each of four dates.
- Not tried: a real GPU, a real touch screen or pen, or any browser but Chromium.
