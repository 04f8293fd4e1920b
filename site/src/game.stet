// The game that's being played. It runs whether or not there's a GPU to draw it, so losing the GPU
// loses nothing else.
import shading { Vec2 }
import storage
import extra/undo
import ./rules/commissions { Commission }
import ./rules/gauge as gauges
import ./rules/maps
import ./rules/report { Report }
import ./rules/saved_map { SavedMap }
import ./rules/seasons
import ./rules/tools { Spade, Stroke }
import ./rules/world { World }
import ./toolbox { BrushRadius, Tool }

const tick_seconds = 1.0 / F64(seasons.steps_per_second)

pub table Speed | steps_per_tick: Int {
  paused        | 0
  normal        | 1
  fast          | 4
}

// Whatever can press the map, with its pointer's id. A pen counts as a mouse.
pub type Hand = keys | mouse(Int) | finger(Int)

// What a pressed pointer has hold of. A spade was last applied at `from`.
type Hold = cloud(Size) | spade(spade: Spade, from: Vec2)

data Snapshot { commission: Commission?, world: World }

// A press that has lasted for `ticks`, and how things were when it began.
data Grip { hand: Hand, hold: Hold, before: Snapshot, ticks: Int = 0 }

// The two fingers of a pinch come down within this many ticks of each other.
const pinch_ticks = seasons.steps_per_second * 2 / 3

// The map as it was when a person last changed it. The weather alone saves nothing, so a tab that's
// left open can't overwrite the work that's done in another.
live saved = storage.slot<SavedMap?>("map", none)

// There's no commission on open water.
pub var commission: Commission? = if @saved.value is some(map) { map.commission } else { :knoll }
pub var world = @saved.value?.world() else Commission.knoll.world()
pub var tool = Tool.rain
pub var speed = Speed.normal
pub var brush_radius: BrushRadius = 4

pub var report = Report(@world, [])

// The id of the lake or island that's picked out on the map.
pub var selected: Size? = none

// This is read from the world and not the report, so that the map's marks keep up with a spade.
pub live gauge = if @selected is some(id) { gauges.read(@world, id) } else { none }

// Where the pointer is on the map, if it's over it.
pub var pointer: Vec2? = none
var grip: Grip? = none
var history = undo.History<Snapshot>.new(20)

pub live holder = @grip?.hand
pub live can_undo = @history.can_undo()
pub live can_redo = @history.can_redo()
pub live has_passed = @world.trial.is_passed()

task play {
  var last_frame = await Window.next_frame(), unspent = tick_seconds / 4.0
  loop {
    now = await Window.next_frame()

    // Ticks are all the same length. A hidden tab gets no frames, so the gap is limited.
    unspent += min((now - last_frame) / 1000.0, 0.25)
    last_frame = now
    while unspent >= tick_seconds {
      tick()
      unspent -= tick_seconds
    }
  }
}

task keep_report {
  loop {
    await sleep(200ms)
    @report = Report(@world, @report.entries)
  }
}

fn tick() {
  use_tool()
  if edit @grip is some(held) { held.ticks += 1 }
  @world.glide_clouds()
  for _ in 0..@speed.steps_per_tick { @world.step() }
}

fn use_tool() {
  to = @pointer else return
  edit held = @grip else return
  match held.hold {
    :cloud(cloud) => @world.moor_cloud(cloud, to)
    :spade(spade, from) => {
      @world.sculpt(Stroke { spade, from, to, radius: F32(@brush_radius) })
      held.hold = :spade(spade, to)

      // Even while time is stopped, water mustn't be left standing on top of a new hill.
      if @speed == :paused { @world.settle() }
    }
  }
}

fn snapshot() -> Snapshot { Snapshot { commission: @commission, world: @world } }

// An id may mean someone else in another world, so nothing stays selected.
fn switch_to(take other: Snapshot) {
  (@commission, @world, @selected) = (other.commission, other.world, none)
  @report = Report(@world, [])
  save()
}

fn save() { @saved.set(SavedMap(@commission, @world)) }

// ## What a person can do

// Undo goes back to the map that's left.
pub fn begin(chosen: Commission?) {
  release()
  @history.record(snapshot())
  fresh = chosen?.world() else World(maps.archipelago(u16(Random.below(10_000))), 3)
  switch_to(Snapshot { commission: chosen, world: fresh })
  @speed = :normal
}

// A stroke belongs to the hand that began it, and no other has a say until it's over.
pub fn heeds(hand: Hand) -> Bool { @holder is none or @holder == hand }

pub fn point(hand: Hand, place: Vec2?) {
  if heeds(hand) { @pointer = place }
}

// Rain takes the cloud that's drawn there, if there's one, and otherwise calls the nearest.
pub fn press(hand: Hand, place: Vec2, cloud_there: Size?) {
  if not heeds(hand) { return }
  release()
  @pointer = place
  hold: Hold = if @tool.spade is some(spade) {
    :spade(spade, place)
  } else {
    :cloud(cloud_there else (@world.nearest_cloud(place) else return))
  }

  @grip = Grip { hand, hold, before: snapshot() }
}

pub fn lift(hand: Hand) {
  if heeds(hand) { release() }
}

// The tool is used once more, so that a tap or a flick between two ticks still counts.
pub fn release() {
  use_tool()
  Grip { hold, before, .. } = @grip.take() else return
  if hold is :spade(_, _) { @history.record(before) }
  save()
}

// The first finger of a pinch wasn't meant to dig or to call a cloud. But one that has been down
// for longer was at work, and what it did is kept.
pub fn make_way_for_pinch() {
  if @grip is some(held) and held.ticks < pinch_ticks {
    @world = held.before.world
    @grip = none
  }

  release()
}

// Takes the world back to the moment before the last stroke or change of map, weather and all.
pub fn take_back() {
  release()
  var current = snapshot()
  if @history.undo(edit current) { switch_to(current) }
}

pub fn redo() {
  release()
  var current = snapshot()
  if @history.redo(edit current) { switch_to(current) }
}

// Choosing the same one again lets it go.
pub fn select(id: Size) {
  @selected = if @selected == id { none } else { id }
}

pub fn free_clouds() {
  @world.free_clouds()
  save()
}

pub fn choose_tool(chosen: Tool) { @tool = chosen }
pub fn set_speed(chosen: Speed) { @speed = chosen }

// A radius that's out of range is ignored.
pub fn set_brush_radius(radius: Int) { @brush_radius = BrushRadius.of(radius) else return }
