# Lakes Within Islands

This is a game about making islands in lakes on islands. You sculpt land and move rain clouds, and
the water runs downhill, fills hollows and spills at the lowest gap. Each lake and island is colored
by how deeply it's nested. A family tree shows which encloses which, and a chart of their lineage
shows them splitting, spilling and merging.

There are seven commissions. Each asks for an arrangement of lakes and islands, and you win it by
keeping that arrangement through one unbroken year of rain and drought. Open water has no goal, and
is a new archipelago each time.

To start, run this in the project's folder, and open http://127.0.0.1:8080 in a browser that has
WebGPU.

    stet run

## Win The Knoll

The Knoll asks for an island in a lake on an island in a lake on an island. Only the innermost
island is missing, and rain alone will make it.

1. The game opens on The Knoll, with Rain chosen under the map. If you've played before, click Maps,
   then The Knoll, and then Rain.
2. Find Juniper Mere, the violet lake on the golden island, and click its deep water just left of
   the middle of the map. A cloud comes, and rains inside a dashed ring where you clicked.
3. Click Fast forward, which is the double arrow under the map. The lake rises round the knoll
   beside it, the knoll turns coral, and the card at the top of the side panel says "There it is!"
4. Leave the cloud where it is, and move no earth. The card's Wet and Dry bars fill as the year goes
   by, which takes about 15 seconds.
5. Click "Next: Castaway". That one needs Dig and Heap, and its card has a hint.

## What's proved, and what's only tested

The four rules of the brief, which is SPEC.md, are proved.

- **Earth is only moved.** What you dig goes into a barrow. The ground and the barrow always add up
  to the same amount, whatever tool is used, and the barrow is never overdrawn. Weather moves no
  earth.
- **Rain equals the water that's stored, evaporated or drained,** exactly. Sculpting makes or loses
  no water.
- **Every lake and island has exactly one parent, which surrounds it.** A lake's is an island, and
  an island's is a lake or the sea. Every walk from the child to the edge of the map crosses the
  parent, even one that cuts corners, unless that's from water to water.
- **Running water doesn't pass at a corner, or climb.** It moves only between cells that share a
  side, and never lifts a cell above the surface that it came from. So no flow reaches a dry pit
  whose four sides are as high as the water on the map, whatever is at its corners.

It's also proved that a commission is passed only by an unbroken year, that no lake, island or spill
goes unrecorded, and that a gauge's figures are true. It's only tested that water levels out and
overflows at the lowest gap, that each tool does its own job, and that each commission can be won.

The proofs cover what a step of time or a tool does to the world, and stop at the page. What a press
or a key acts on, and what the page shows, are at most tested, unless a rule below says more. The
tests ran in Chromium, on a software GPU and an emulated touch screen. No other browser has been
tried, and no real GPU, touch screen or pen.

Some things are checked each time they happen. These are any index or sum that isn't proved safe,
that a stream which reaches another lake has a gap, that a chosen lake has a way out, and that each
tie in the lineage has its two lanes. The proofs say nothing about a step or a reading that stops at
one of those checks.

## The rules

A rule that begins in bold is proved, apart from whatever it says is only tested or isn't proved.
The others are at most tested.

### Time and water

- The world moves in steps, 30 to a second at normal speed and 120 in fast forward. A year is 1,800
  steps, or a minute, and has a wet season and a dry one. A fresh map begins at normal speed.
- Water levels out in a hollow, and overflows at the lowest gap. It's proved only that the formula
  for two neighbors passes some on, whenever it stands a centimeter above both the neighbor and its
  own ground.
- **Only the edge of the map drains, and neither it nor the sun takes anything from below sea
  level.** The edge is always sea, and drains whatever stands above that level.
- The water that a map begins with counts as rain. The sea isn't topped up, so heavy digging below
  sea level lowers it until the rain refills it.
- **The lakes and islands are those of the land and water as they are now.** A cell is wet once
  12 cm of water stands on it, and dry again below 6 cm. Running water counts as land, or every lake
  that overflowed would be part of the sea. Wet cells are one lake just if a path of shared sides
  joins them, and land is joined at corners too. The area of each is the number of its cells, which
  are a square meter each.

### Clouds

- With Rain, you drag a cloud or press the map to call one, and it stays where it's put. Its rain
  goes to the pointer, inside its dashed ring, and the cloud is drawn 9 m north of that.
- A press is on a cloud if it's inside the outline that's drawn at that moment, some 6 or 7 m to
  either side of its middle. That reaches half a meter farther if the press is on no other cloud.
  One that has faded away off the map can't be pressed. Anywhere else, a press calls the cloud whose
  rain is nearest.
- **Of the clouds that a press is on, the one whose middle is nearest is picked,** and none that it
  isn't on. Finding which it's on, and moving the one that's picked, are only tested.
- **Moving a cloud changes nothing but the clouds.**

### Spades

- A spade is any tool but Rain. One that's held is applied 30 times a second, even while time is
  stopped or in fast forward. The brush's radius begins at 4 m, and goes from 2 to 9.
- Dig fills your barrow, and Heap empties it. Push plows earth along, and Smooth evens it out. On
  ground of any steepness, Dig only lowers, Heap only raises, Smooth never roughens, and Push only
  moves earth the way it's going.
- Dig, Heap and Restore move the ground by 14 cm each time at the middle of the brush, and by
  nothing at its rim.

### Restore

- Restore is a spade that moves each cell under the brush toward its first height, and stops exactly
  there. So it brings pits, mounds and furrows exactly back.
- **It never takes a cell farther from its first height, or past it, and changes no ground outside
  the brush.** That the brush follows a drag, and that Restore moves the ground at all, are only
  tested.
- **A map's first heights are its ground as it began, and never change,** by any tool, by the
  weather, or by saving and resuming. That they follow Undo and Redo is only tested.
- It works through the barrow. What it takes off mounds and banks goes in first, and pits and
  furrows are then filled from there. If there's too little, they share it in proportion to what
  each would have had. So if a pit's earth has been heaped somewhere else, the pit waits until you
  restore that heap or dig. The toolbar says "Barrow empty: dig first", as it does for Heap.

### Commissions and their trials

- **An arrangement is recognized just when it's there, with its outermost island in the sea.** Only
  lakes and islands of 6 m² or more count, and extra ones do no harm. That the cards ask for just
  that is only tested, and so is that one which doesn't say "in the sea" is met at any depth.
- **A trial is passed by one unbroken year.** That may begin at any step, so it's often a dry season
  and parts of two wet ones. Each step adds one to the trial if the arrangement then stands, even if
  one lake has taken over from another, and 1,800 in a row pass it for good. Until then, it starts
  over whenever the arrangement is down or a spade is used.
- **Every fall has a reason, and the reason is true.** A fall is a step that ends a running trial,
  and a spade's restart isn't one. The world records when it was, and how long the trial had stood.
  Of the lakes and islands that had a part in the arrangement a step before, it names the outermost
  that dropped out, or the oldest on a tie. That one went under, dried up, merged, shrank below
  6 m², or is now enclosed by another. If it "merged", some of it now belongs to the one that's
  named, and if it "went under" or "dried up", all of it did. Only the next fall or a pass changes
  that record. That the card and the news agree on what it merged into, and the card's wording, are
  only tested. It isn't proved that the weather was to blame, and the first of the limits below is a
  case in which it wasn't.
- The card tells of a fall until the next one, a pass or a change of map. If there are more lakes or
  islands than an arrangement needs, each that could serve has a part in it. One that has both
  shrunk and changed its parent is said to have shrunk. Water that runs on after a spade is lifted
  counts as weather, so a trial can fall after 0 seconds.
- No commission is won by waiting four years, and each is won by a script that follows its hint.

### Names, the news and the lineage

- **The family tree is given each lake and island once, with its parent and its area.** That it
  shows them, and marks those that are too small to count, is only tested.
- **No lake or island comes or goes unrecorded.** Each new one has exactly one event for its arrival
  (it appears or splits off), each that goes has one for its departure (it vanishes or merges), and
  none comes back. The latest 500 events are always kept. The lines that go on in the lineage are
  just those of what's on the map. Which kind of event it was, and who else had a part, are only
  tested.
- In a split or a merger, the event names those who shared cells, and the name goes with the largest
  part. The lineage and the news show the last year and a half. The lineage has a tie for each
  split, merger and spill, and the keys can read in the news what a tie tells a mouse.
- **No two names in the lineage are given the same space, or a place past its top or bottom.** The
  chosen one is never left out, and no other is left out before a smaller one. Measuring the
  lineage, finding each line's area and which is chosen, and drawing the names beside their lines
  are only tested.
- The lineage's lines are evenly spaced while each has room for a name. After that, those without
  names are drawn closer together.

### Spills and gaps

A way is a path of cells that share sides. A gap is the highest cell on the lowest way from one
water to another.

- **Every spill is recorded, and no false one.** If a stream runs from one lake or the sea to
  another after a step, by any branch, that step records it, unless it's already listed as going on.
  A centimeter of water with a centimeter to fall is always enough for a stream. That a spill is
  recorded just once, and again only after it has stopped for two seconds, is only tested.
- **A spill is recorded at the gap of the lowest dry way between the two,** and no dry way stays
  lower. The stream itself may go another way. That its arrows are drawn at that gap, and not while
  the gap is dry, is only tested.
- **A gauge gives the gap of a lake's lowest way out,** to the sea or another lake of 6 m² or more.
  No way out stays lower, and there's one by that gap into the water that the gauge names. It may
  cross smaller puddles, at the height of their beds, and may lead to a lake on one of the lake's
  own islands. Only the sea has no gap.
- **That gap leads to the first water that an overflow would touch.** Picture one that spreads from
  the lake by shared sides, always onto the lowest cell beside what it has covered, and crosses
  puddles in the same way. Neither the sea nor a lake is preferred. Where cells are equally low, or
  one cell touches two waters, the gauge may name either. It isn't proved, and isn't always so, that
  the running water gets there first. That can branch, so the news may name other water.

### Gauges

- Choosing a name in the tree opens its gauge, which changes nothing in the world. It keeps up with
  the weather and the spades, even while time is stopped. Its heights are in meters above sea level,
  to the centimeter. It closes when its name is chosen again or goes from the map, and at Undo, Redo
  or a change of map.
- **A lake's level is the mean of its surface as it is now, and lies between its low and high
  water.** Those are exactly the lowest and highest levels that were read under that name in this
  season and the two before, so a new name starts its own. One is read as the map opens, and after
  each step or use of a spade.
- Low and high water are a record, and no forecast. A moved cloud, a new dam or a season that the
  lake hasn't yet seen can take it past them.
- **A gauge finds just the ground on its water's own islands that would flood, and the bed that
  would dry.** Ground floods if it's lower than high water, and joined to that water by shared sides
  through ground that is too. A flood goes on through an island's ponds, but the islands in those
  ponds are left out. A bed dries if it's higher than low water.
- **An island's gauge gives its summit, and how much of it stays clear.** Those are its highest
  cell, and its area less what would flood. The rest of the gauge, with the gap and where it leads,
  is that of the lake or sea round it.
- The map keeps up with the gauge. It marks the gap, hatches the ground that would flood, and
  stipples the bed that would dry. What's chosen is paler and has a bright rim, but no stripes,
  which would look like hatching.

### Undo and saving

- Undo takes the whole world back to before the last stroke of a spade, Start over or change of map,
  up to 20 times, and Redo brings it forward again. Neither changes the speed. Redo is still offered
  after a cloud is moved, but not after a spade is used.
- The browser remembers the commissions that you've passed, and one map. That's saved when a person
  changes it, and not as the weather passes. If two tabs are both played in, the later change is the
  one kept. The game goes on if the save is damaged, or there's no room for it.
- A reload brings back the map's land, first heights, water, clouds and season. The names, the
  lineage, the trial, high and low water, the reason for a fall and Undo begin again.
- **Saving and resuming a map make or lose no earth or water,** in any cell, the barrow or the
  ledger. Writing that record to the browser and reading it back are only tested.
- **Open water from an older save, which has no first heights, takes its saved ground as those.** A
  commission from such a save has the ones that it always begins with, which is only tested.

### The mouse, fingers and keys

- Scroll or pinch to zoom. Without a mouse, Tab to the map, move its cursor with the arrows, and
  hold Space to use the tool. Keys 1 to 6 choose the tools. In the tree, Enter opens a gauge, whose
  first button goes back to the map. Help lists the rest.
- A stroke is one whole press of the map, and belongs to the button, finger or key that began it. It
  follows only that one, and ends when that's lifted or the window is left. Command also ends a
  stroke of Space. Until then no other press on the map counts, except that a second finger makes a
  pinch of a finger's stroke. Any drag that's left pans. Two of the mouse's buttons work in any
  order.
- A second finger takes back what the first did if it lands within two thirds of a second, so a
  pinch changes only the view. After that, it just ends the stroke.
- A double click or tap does just what a single one does on a card in Maps, on "Whole map", or
  outside a dialog. For half a second after such a click, a press within 40 pixels of it does
  nothing, and starts that half second again. Quick presses on the map itself all count.

### What the page shows

- **The first ten depths of nesting have colors that are well apart** in red, green and blue, and so
  do any eight depths in a row.
- **The ledger's four figures are each right to within a cubic meter, and still add up.**
- The tests read back the ledger, the tree, the news, the gauges and the card. In the picture they
  find the colors of the sea and of all seven depths that a commission asks for, and the clouds,
  rain, streams, woods, rings, arrows, flag, gulls and a gauge's marks. The formula for a shore
  never opens a corner.
- In any window from 360 pixels each way, the controls under the map are clear of each other and of
  the side panel, and need no sideways scrolling. That's tested in 70 sizes, by mouse and by touch.
  On a phone 390 pixels wide, all six tools, Undo and Redo are in sight, and a gauge stays in sight
  with the map.

## Limits

- In fast forward, a spade that's still held can make a trial "fall" after 0 seconds.
- A change in an old tab overwrites the saved map, and a reload gives up the map that you left for
  another. Neither gives a warning.
- A gauge may name water that its lake isn't spilling into, and a pond on one of the lake's own
  islands can hide the gap that really limits it.
- The news promises only 500 events, so after heavy sculpting it lacks some that the lineage shows.
- Zooming while a spade is held moves the spade across the map, and a tool that's chosen while one
  is held waits for the next press. A pinch turns the weather back to its first finger's touch.
- The shortcuts do nothing while the tree has the focus or Help is open, and `[` does nothing with
  AltGr or Option.
- The tree cuts names short from about depth 9, and a closed branch stays closed on the next map.
- The Spillway can be won by clouds alone.

## The code

It's written in Stet, and is all in site/src.

- rules/ is the world, in whole numbers where it matters, with no page in it. Start with world.stet.
  Its longer proofs are in rules/proofs/, and its tests share the helpers in play.tests.
- game.stet holds the game in play, and toolbox.stet describes the tools. strokes.stet follows a
  stroke from its beginning to its end.
- ui/ has the views, and ui/map/ paints the map and reads the pointer and the keys on it.
- draw/ has the shaders, starting from scene.stet.
- page_tests/ has the page's tests, with a file for each subject, and their helpers in helpers/.

These two commands check it. The tests need Chromium, and test/buttons.py needs Python 3.

    stet prove
    stet test --scripts

The page uses Stet's look, icons, tree view, dialog, toasts, tooltips, shortcuts, gestures and undo.
It leaves out extra/zoomable, which takes every drag for panning and would only enlarge the canvas's
pixels, in favor of extra/gestures. It leaves out extra/panes and the tabs, since the panels are
meant to be watched together and have no sizes worth adjusting.
