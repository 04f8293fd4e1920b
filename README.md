# Lakes Within Islands

Sculpt land and move rain clouds to make islands in lakes on islands. Water runs downhill, fills
hollows and spills at the lowest gap, and each lake and island is colored by how deeply it's nested.
A family tree shows which encloses which, and a chart of their lineage shows them splitting,
spilling and merging as the seasons pass.

- **Rain:** drag a cloud, or press the map to call the nearest. It stays where it's put.
- **Dig** fills your barrow, and **Heap** empties it. **Push** plows earth along, and **Smooth**
  evens it out. **Undo** takes the whole world back to before the last stroke.
- There are seven **commissions**, each asking for an arrangement that lasts a whole year. The
  browser remembers those you've passed, but not the map you were working on. **Open water** has no
  goal, and is a new archipelago each time.
- Choose a name in the tree to pick it out on the map. Scroll or pinch to zoom. Help lists the keys.

It's written in Stet, and needs a browser that has WebGPU.

    stet run      # serves it at http://127.0.0.1:8080
    stet prove    # proves the claims
    stet test     # runs the tests, some of them in Chromium

## The rules it keeps

### Proved

- **Earth is only moved.** The ground and the barrow always add up to the same amount, whatever tool
  is used, and the barrow is never overdrawn. Weather moves no earth, and sculpting makes or loses
  no water.
- **Rain equals the water that's stored, evaporated or drained,** exactly. The water that a map
  begins with counts as rain.
- **Water doesn't pass at a corner, or climb.** It moves only between cells that share a side, and
  never lifts a cell above the surface that it came from. So no flow reaches a dry pit whose four
  sides are as high as the water on the map, whatever is at its corners.
- **Every lake and island has exactly one parent,** which is of the other kind and one shore nearer
  to the sea. It's the region just above its topmost cell. That the parent also *surrounds* it is
  only tested.
- **Wet cells are one lake just if a path of shared sides joins them.** Land is joined at corners
  too. Deciding which cells are wet is only tested.
- **A trial is passed by one unbroken year,** which may begin at any step, and so may be made of a
  dry season and parts of two wet ones. It starts over at any step after which the arrangement is
  down, and at any use of a spade. Moving a cloud changes nothing but the clouds.

### Only tested

- Water levels out in a hollow, and overflows at the lowest gap. (It's proved only that it passes to
  a neighbor whenever it stands a centimeter above both that and its own ground.)
- Each shore lies between a region and its parent, on maps from deep rings to pure noise.
- The recorded splits, mergers, arrivals and departures account for every member of the family. A
  spill is recorded once, and at its gap.
- An arrangement is recognized just when a slow search finds it. No commission is won by waiting four
  years, and each is won by a script that follows its hint.
- The picture has the first six colors of nesting, clouds, rain, streams, woods, rings, spill arrows,
  the flag and the gulls where they should be, and the formula for a shore never opens a corner. The
  panels' text and figures are read back. All of that ran on a software GPU, and none on a real one.

### Choices where the brief is silent

- A cell is a square meter. It's wet once 12 cm of water stands on it, and dry again below 6 cm.
  Running water counts as land, or every lake that overflowed would be part of the sea.
- The edge of the map is always sea, and drains whatever stands above sea level. The sun takes
  nothing from below sea level.
- A year lasts a minute. A lake or an island counts toward a commission once it covers 6 m², and
  extra ones do no harm. Using a spade starts the trial over, but moving a cloud doesn't.
- In a split or a merger, the name goes with the largest part. An overflow becomes a spill when its
  stream reaches another lake or the sea. The lineage shows the last year and a half.

## The code

It's all in site/src. rules/ is the world, in whole numbers where it matters, with no page in it:
start with world.stet. draw/ has the shaders, starting from scene.stet. game.stet holds the game in
play, and ui/ has the views.

The page uses Stet's look, icons, tree view, dialog, toasts, tooltips, shortcuts, gestures and undo.
It leaves out extra/zoomable, which takes every drag for panning and would only enlarge the canvas's
pixels, in favor of extra/gestures. It leaves out extra/panes and the tabs, since the panels are
meant to be watched together and have no sizes worth adjusting.
