# Lakes Within Islands

Sculpt land and move rain clouds to make islands in lakes on islands. Water runs downhill, fills
hollows and spills at the lowest gap, and each lake and island is colored by how deeply it's nested.
A family tree shows which encloses which, and a chart of their lineage shows them splitting,
spilling and merging as the seasons pass.

- **Rain:** drag a cloud, or press the map to call the nearest. It stays where it's put. Its rain
  goes to the pointer, inside its dashed ring, and the cloud is drawn 9 m north of that.
- **Dig** fills your barrow, and **Heap** empties it. **Push** plows earth along, and **Smooth**
  evens it out. **Restore** puts the ground back as the map began.
- **Undo** takes the whole world back to before the last stroke or change of map, up to 20 times,
  and **Redo** brings it forward again.
- There are seven **commissions**, each asking for an arrangement that lasts one unbroken year. The
  browser remembers those you've passed, and the map you were working on. **Open water** has no
  goal, and is a new archipelago each time.
- Choose a name in the tree to pick it out on the map and open its gauge. Scroll or pinch to zoom.
- Without a mouse, Tab to the map, move its cursor with the arrows, and hold Space to use the tool.
  In the tree, Enter opens a gauge, whose first button goes back to the map. Help lists the rest.

It's written in Stet, and needs a browser that has WebGPU.

    stet run               # serves it at http://127.0.0.1:8080
    stet prove             # proves the claims
    stet test --scripts    # runs the tests, some in Chromium, and test/buttons.py, in Python 3

## Presses

- **A press on a cloud takes that cloud,** or the one whose middle is nearer if it's on two. That
  reaches to the outline that's drawn at that moment, some 6 or 7 m to either side of its middle,
  and half a meter beyond if the press is on no other cloud. One that has faded away off the map
  can't be pressed. Anywhere else, a press calls the cloud whose rain is nearest.
- **A stroke belongs to the button, finger or key that began it.** It follows only that one, and
  ends when it's lifted or the window is left. Until then no other press on the map counts, except
  that a second finger makes a pinch of a finger's stroke. Any drag that's left pans.
- **A double click or tap on a card in Maps does just what a single one does.** So does one on
  "Whole map", or outside a dialog. For half a second after such a click, a press within 40 pixels
  of it does nothing, and starts that half second again. Quick presses on the map itself all count.

## Restore

Restore, on key 6, moves each cell under the brush toward its **first height**, the one that it had
as the map began. It has the pace of Dig and Heap, 14 cm a step at the middle of the brush and
nothing at the rim, and a cell stops exactly at its first height. It never takes a cell farther from
that or past it, and changes no ground outside the brush. In all else it's a spade like the others.

- **It works through the barrow.** What it takes off mounds and banks goes in first, and pits and
  furrows are then filled from there. If there's too little, they share it in proportion to what
  each would have had.
- **A map's first heights never change.** They're saved with it, and go with it through Undo and
  Redo. If a map was saved before there was Restore, a commission has those that it always begins
  with, and Open water has the ground as it was saved.

## Gauges

Choosing a name in the tree opens its gauge, which keeps up with the weather and the spades, even
while time is stopped. Heights are in meters above sea level, to the centimeter.

- A lake's **level** is the mean of its surface. Its **high and low water** are the highest and
  lowest levels that it has had in this season and the two before. They go with its name, and a new
  name starts its own. **They're a record, and no forecast:** a moved cloud, a new dam or a season
  that the lake hasn't yet seen can take it past them.
- Its **lowest gap** is the highest cell on the lowest way, by shared sides, to the sea or another
  lake of 6 m² or more. A way may cross smaller puddles, at the height of their beds. The gauge
  names the water that's downhill of the gap, by a rule that's among the choices below. The sea has
  no gap.
- An island's gauge gives its **summit**, and how much of it **stays clear** at the high water of
  the lake or sea round it. Ground floods if it's lower than high water, and joined to that water by
  shared sides through ground that is too.
- The map marks the chosen lake's gap, **hatches** the ground on its islands that would flood, and
  **stipples** the bed that's higher than its low water. For an island, it shows the same for the
  water round it.

When weather ends a trial, the commission's card says when, how long it had stood, and why. Of the
lakes and islands that had a part in the arrangement a step before, it names the outermost that
dropped out, or the oldest on a tie. That one went under, dried up, merged, shrank below 6 m², or is
now enclosed by another. This stays until the next fall, a pass or a change of map, and a spade's
restart isn't a fall. The tree marks whatever is too small to count.

## The rules it keeps

### Proved

The world moves in steps, 30 to a second at normal speed, and a spade is any tool but Rain. The
proofs cover what a step or a spade does to the world, and stop at the page. What a press or a key
acts on, and what the page shows, are at most tested, unless a line here says more.

- **Earth is only moved.** The ground and the barrow always add up to the same amount, whatever tool
  is used, and the barrow is never overdrawn. Weather moves no earth, and sculpting makes or loses
  no water.
- **Restore never takes a cell farther from its first height, or past it, and changes no ground
  outside the brush.** That the brush follows a drag, and that Restore moves the ground at all, are
  only tested.
- **A map's first heights are its ground as it began, and never change,** by any tool, by the
  weather, or by saving and resuming. Open water that was saved before there was Restore takes its
  saved ground as its first. That a commission from such a save gets the right first heights is only
  tested, and so is that they follow Undo and Redo.
- **Rain equals the water that's stored, evaporated or drained,** exactly. Only the edge drains, and
  neither it nor the sun takes anything from below sea level. The ledger's four figures are each
  right to within a cubic meter, and still add up.
- **Running water doesn't pass at a corner, or climb.** It moves only between cells that share a
  side, and never lifts a cell above the surface that it came from. So no flow reaches a dry pit
  whose four sides are as high as the water on the map, whatever is at its corners.
- **The lakes and islands are those of the land and water as they are now.** A cell is wet by the
  depths given below. Wet cells are one lake just if a path of shared sides joins them, and land is
  joined at corners too. The area of each is the number of its cells.
- **Every lake and island has exactly one parent, which surrounds it.** A lake's is an island, and
  an island's is a lake or the sea. Every walk from the child to the edge of the map crosses the
  parent, even one that cuts corners, unless that's from water to water. The family tree is given
  each one once, with its parent and its area.
- **No lake or island comes or goes unrecorded.** Each new one has exactly one event for its arrival
  (it appears or splits off), each that goes has one for its departure (it vanishes or merges), and
  none comes back. The latest 500 events are always kept. The lines that go on in the lineage are
  just those of what's on the map. Which kind of event it was, and who else had a part, are only
  tested.
- **Every spill is recorded, and no false one.** If a stream runs from one lake or the sea to
  another after a step, by any branch, that step records it, unless it's already listed as going on.
  A centimeter of water with a centimeter to fall is always enough for a stream. That a spill is
  recorded just once, and again only after it has stopped for two seconds, is only tested.
- **Each spill is recorded at the lowest gap.** There's a dry way between the two whose highest cell
  is that gap, and none that stays lower. The stream itself may go another way.
- **An arrangement is recognized just when it's there, with its outermost island in the sea,**
  counting only lakes and islands of 6 m² or more. That the cards ask for just that is only tested.
- **A trial is passed by one unbroken year.** That may begin at any step, so it's often a dry season
  and parts of two wet ones. Each of the world's steps adds one to the trial if the arrangement then
  stands, and 1,800 in a row pass it for good. Until then, it starts over whenever the arrangement
  is down or a spade is used. Moving a cloud changes nothing but the clouds.
- **A gauge's level is the mean of the surface as it is now, and lies between its low and high
  water.** Those are exactly the lowest and highest levels that were read under that name in this
  season and the two before. One is read as the map opens, and after each step or use of a spade.
- **No way out of a lake stays lower than its gap,** and there's a way whose highest cell is that
  gap, into the water that the gauge names. Only the sea has no gap.
- **A gap leads to the first water that an overflow would touch,** spreading as the choices below
  say. That holds for an island's gauge too, of the lake round it. It isn't proved, and isn't always
  so, that the running water gets there first.
- **A gauge finds just the ground on its water's own islands that would flood, and the bed that
  would dry.** An island's summit is its highest cell, and what stays clear is its area less what
  would flood.
- **Every fall has a reason, and the reason is true.** Whenever a step ends a running trial, the
  world records when, how long the trial had stood, and the outermost, oldest lake or island that
  dropped out. If that "merged", some of it now belongs to the one that's named. If it "went under"
  or "dried up", all of it did. Only the next fall or a pass changes that record. That the card and
  the news agree on what it merged into, and the card's wording, are only tested. It isn't proved
  that the weather was to blame: in fast forward, a trial can fall while a spade is still held.
- **Saving and resuming a map make or lose no earth or water,** in any cell, the barrow or the
  ledger. Writing that record to the browser and reading it back are only tested.
- **Of the clouds that a press is on, the one whose middle is nearest is picked,** and none that it
  isn't on. Finding which it's on, and moving the one that's picked, are only tested.
- **No two names in the lineage are given the same space, or a place past its top or bottom.** The
  chosen one is never left out, and no other is left out before a smaller one. Measuring the
  lineage, finding each line's area and which is chosen, and drawing the names beside their lines
  are only tested.
- **The first ten depths of nesting have colors that are well apart** in red, green and blue, and so
  do any eight depths in a row.

### Only tested

- Water levels out in a hollow, and overflows at the lowest gap. (It's proved only that the formula
  for two neighbors passes some on, whenever it stands a centimeter above both the neighbor and its
  own ground.)
- On ground of any steepness, Dig only lowers, Heap only raises, Smooth never roughens, and Push
  only moves earth the way it's going.
- Restore keeps its pace, shares out a short barrow, and brings pits, mounds and furrows exactly
  back. On the page it works by mouse, finger and keys, and after a reload, a change of map or an
  older save. All six tools, Undo and Redo are in sight on a phone 390 pixels wide.
- Each split or merger names those who shared cells, and the name goes with the largest part, as a
  slow count of the cells has it.
- Through a year on each commission's map, each spill is recorded once, a slow flood agrees with its
  gap, and arrows stand only in water. The lineage has a tie for each split, merger and spill.
- Each commission is judged on what its card asks for, and one that doesn't say "in the sea" is met
  at any depth. None is won by waiting four years, and each is won by a script that follows its
  hint.
- Gauges change nothing: through a year on each commission's map, the earth, water, names and trial
  are exactly what they were before there were gauges.
- Gauges and the card are read back from the page, and follow Undo, Redo and a reload. Hatching,
  stipple and the gap's mark are on the right cells, and follow a spade while time is stopped, as
  does the water that the gap leads to. A gauge can be used by the keys, and stays in sight with the
  map on a phone.
- The picture has the colors of the sea and of all seven depths that a commission asks for, and
  clouds, rain, streams, woods, rings, spill arrows, the flag and the gulls where they should be.
  The formula for a shore never opens a corner. All of that ran on a software GPU, and none on a
  real one.
- A press takes a cloud wherever the picture has it, in either season, and calls the nearest
  elsewhere.
- A stroke by the mouse, a finger or the keys is the same whatever the other two do, and stops when
  it's lifted. Two of the mouse's buttons work in any order. The touch screen was only emulated.
- Two or three quick clicks or taps on a card, on "Whole map" or outside a dialog do what one does.
- The ledger, the family tree and the news are read back, and compared with a world that has taken
  as many steps. On the page, a trial outlasts a moved cloud, starts over at a spade, comes back
  with Undo, and isn't entered in the atlas early.
- In 70 sizes of window from 360 pixels each way, by mouse or by touch, the controls under the map
  are clear of each other and of the side panel, and need no sideways scrolling.
- The keys can use each tool, zoom, and read in the news what the lineage tells a mouse. Undo or
  Redo takes back Start over, a change of map and each other. A pinch changes only the view. A
  reload comes back to the last change, and the game goes on if the save is damaged or there's no
  room for it.

### Checked as it runs

An index or a sum that isn't proved safe is checked each time. So is that a stream which reaches
another lake has a gap, that a chosen lake has a way out, and that each tie in the lineage has its
two lanes. The proofs say nothing about a step or a reading that stops at one of those checks.

### Choices where the brief is silent

- A cell is a square meter. It's wet once 12 cm of water stands on it, and dry again below 6 cm.
  Running water counts as land, or every lake that overflowed would be part of the sea.
- The water that a map begins with counts as rain.
- The edge of the map is always sea, and drains whatever stands above sea level. The sun takes
  nothing from below sea level. The sea isn't topped up, so heavy digging below sea level lowers it
  until the rain refills it.
- Restore doesn't fill a pit from an empty barrow, since earth is only moved. If a pit's earth has
  been heaped somewhere else, the pit waits until you restore that heap or dig. The toolbar says
  "Barrow empty: dig first", as it does for Heap.
- A year lasts a minute. A lake or an island counts toward a commission once it covers 6 m², and
  extra ones do no harm. Using a spade starts the trial over, but moving a cloud doesn't. A trial
  only asks that the arrangement is there after each step, so one lake may take over from another.
- In a split or a merger, the name goes with the largest part. An overflow becomes a spill when any
  branch of its stream reaches another lake or the sea, and the sea can spill too. The lineage and
  the news show the last year and a half.
- The lineage's lines are evenly spaced while each has room for a name. After that, the chosen one
  and the largest keep their names, and the other lines are drawn closer together.
- A spill's gap, where its arrows are drawn, is the highest cell of the lowest dry way between the
  two, wherever its stream runs. It has no arrows while that gap is dry. A spill that stops for less
  than two seconds is still the same spill.
- A map is saved when a person changes it, and not as the weather passes. A reload brings back its
  land, first heights, water, clouds and season. The names, the lineage, the trial, high and low
  water, the reason for a fall and Undo begin again. There's one saved map, so if two tabs are both
  played in, the later change is the one kept.
- A gap leads to the water that's downhill. Picture an overflow that spreads from the lake by shared
  sides, always onto the lowest cell beside what it has covered, and crosses puddles under 6 m² at
  the height of their beds. The gauge names the first water that it touches, of the sea and the
  other lakes of 6 m² or more. Neither the sea nor a lake is preferred, and where cells are equally
  low, or one cell touches two waters, it may name either. **Running water can branch, so the news
  may still name other water.**
- A way out may lead to a lake on one of the lake's own islands. A flood goes on through an island's
  ponds, but only the lake's own islands are hatched, and not those in the ponds.
- If there are more lakes or islands than an arrangement needs, each that could serve has a part in
  it. One that has both shrunk and changed its parent is said to have shrunk. Water that runs on
  after a spade is lifted counts as weather, so a trial can fall after 0 seconds.
- What's chosen is paler and has a bright rim, and no stripes, which would look like hatching. Its
  gauge closes when it goes from the map.
- A second finger takes back what the first did if it lands within two thirds of a second. After
  that, it just ends the stroke.

## Limits

REVIEWS.md has the steps for each of these.

- In fast forward, a spade that's still held can make a trial "fall" after 0 seconds.
- A change in an old tab overwrites the saved map, and a reload gives up the map that you left for
  another. Neither gives a warning.
- A gauge may name water that its lake isn't spilling into, and a pond on one of the lake's own
  islands can hide the gap that really limits it.
- The news promises only 500 events, so after heavy sculpting it lacks some that the lineage shows.
- Zooming while a spade is held moves the spade across the map, and a tool that's chosen while one
  is held waits for the next press. A pinch turns the weather back to its first finger's touch.
- The shortcuts do nothing while the tree has the focus, and `[` does nothing with AltGr or Option.
- The tree cuts names short from about depth 9, and a closed branch stays closed on the next map.
- The Spillway can be won by clouds alone.

## The code

It's all in site/src. rules/ is the world, in whole numbers where it matters, with no page in it:
start with world.stet. Its longer proofs are in rules/proofs/. draw/ has the shaders, starting from
scene.stet. game.stet holds the game in play, and ui/ has the views.

The page uses Stet's look, icons, tree view, dialog, toasts, tooltips, shortcuts, gestures and undo.
It leaves out extra/zoomable, which takes every drag for panning and would only enlarge the canvas's
pixels, in favor of extra/gestures. It leaves out extra/panes and the tabs, since the panels are
meant to be watched together and have no sizes worth adjusting.
