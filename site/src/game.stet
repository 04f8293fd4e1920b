// The game that's being played. It runs whether or not there's a GPU to draw it, so losing the GPU
// loses nothing else.
import shading { Vec2 }
import extra/undo
import ./rules/commissions { Commission }
import ./rules/maps
import ./rules/report { Report }
import ./rules/seasons
import ./rules/tools { Spade, Stroke }
import ./rules/world { World }

const tick_seconds = 1.0 / F64(seasons.steps_per_second)

pub table Tool | title: Str | spade: Spade? {
  rain         | "Rain"     | none
  dig          | "Dig"      | :dig
  heap         | "Heap"     | :heap
  push         | "Push"     | :push
  smooth       | "Smooth"   | :smooth
}

pub table Speed | steps_per_tick: Int {
  paused        | 0
  normal        | 1
  fast          | 4
}

pub type BrushRadius = Int where 2 <= it <= 9

// What a pressed pointer has hold of. A spade was last applied at `from`.
type Grip = cloud(Size) | spade(spade: Spade, from: Vec2)

// There's no commission on open water.
pub var commission: Commission? = :knoll
pub var world = Commission.knoll.world()
pub var tool = Tool.rain
pub var speed = Speed.normal
pub var brush_radius: BrushRadius = 4

pub var report = Report(@world, [])

// The id of the lake or island that's picked out on the map.
pub var selected: Size? = none

// Where the pointer is on the map, if it's over it.
pub var pointer: Vec2? = none
var grip: Grip? = none
var history = undo.History<World>.new(20)

pub live can_undo = @history.can_undo()
pub live has_passed = @world.trial.is_passed()

task play {
  var last_frame = await Window.next_frame(), unspent = tick_seconds / 4.0
  loop {
    now = await Window.next_frame()

    // Ticks are all the same length. A hidden tab gets no frames, so the gap is limited.
    unspent += min((now - last_frame) / 1000.0, 0.25)
    last_frame = now
    while unspent >= tick_seconds {
      tick()
      unspent -= tick_seconds
    }
  }
}

task keep_report {
  loop {
    await sleep(200ms)
    @report = Report(@world, @report.entries)
  }
}

fn tick() {
  use_tool()
  @world.glide_clouds()
  for _ in 0..@speed.steps_per_tick { @world.step() }
}

fn use_tool() {
  to = @pointer else return
  match @grip else return {
    :cloud(cloud) => @world.moor_cloud(cloud, to)
    :spade(spade, from) => {
      @world.sculpt(Stroke { spade, from, to, radius: F32(@brush_radius) })
      @grip = :spade(spade, to)

      // Even while time is stopped, water mustn't be left standing on top of a new hill.
      if @speed == :paused { @world.settle() }
    }
  }
}

// ## What a person can do

pub fn begin(chosen: Commission?) {
  @commission = chosen
  @world = chosen?.world() else World(maps.archipelago(u16(Random.below(10_000))), 3)
  @report = Report(@world, [])
  (@selected, @grip, @speed) = (none, none, :normal)
  @history.clear()
}

pub fn point(place: Vec2?) { @pointer = place }

pub fn press(place: Vec2) {
  @pointer = place
  if @tool.spade is some(spade) {
    @history.record(@world)
    @grip = :spade(spade, place)
  } else if @world.nearest_cloud(place) is some(cloud) {
    @grip = :cloud(cloud)
  }
}

// The tool is used once more, so that a tap or a flick between two ticks still counts.
pub fn release() {
  use_tool()
  @grip = none
}

// Takes the world back to the moment before the last stroke, weather and all.
pub fn take_back() {
  @grip = none
  @history.undo(edit @world)
}

// Choosing the same one again lets it go.
pub fn select(id: Size) {
  @selected = if @selected == id { none } else { id }
}

// The first finger of a pinch wasn't meant to dig.
pub fn cancel() {
  if @grip is some(:spade(_, _)) { take_back() }
  @grip = none
}

pub fn free_clouds() { @world.free_clouds() }
pub fn choose_tool(chosen: Tool) { @tool = chosen }
pub fn set_speed(chosen: Speed) { @speed = chosen }

// A radius that's out of range is ignored.
pub fn set_brush_radius(radius: Int) { @brush_radius = BrushRadius.of(radius) else return }
