// The game that's being played. It runs whether or not there's a GPU to draw it, so losing the GPU
// loses nothing else.
import shading { Vec2 }
import storage
import extra/undo
import ./rules/commissions { Commission }
import ./rules/gauge as gauges
import ./rules/maps
import ./rules/report { Report }
import ./rules/saved_map { SavedMap }
import ./rules/seasons
import ./rules/tools { Sweep }
import ./rules/world { World }
import ./strokes
import ./toolbox { BrushRadius, Tool }

// A tick uses the tool that's held once, whatever the speed, and then runs that speed's steps.
const tick_seconds = 1.0 / F64(seasons.steps_per_second)

pub table Speed | steps_per_tick: Int {
  paused        | 0
  normal        | 1
  fast          | 4
}

pub data Snapshot { commission: Commission?, world: World }

// The map as it was when a person last changed it. The weather alone saves nothing, so a tab that's
// left open can't overwrite the work that's done in another.
live saved = storage.slot<SavedMap?>("map", none)

// There's no commission on open water.
pub var commission: Commission? = if @saved.value is some(map) { map.commission } else { :knoll }
pub var world = @saved.value?.world() else Commission.knoll.world()
pub var tool = Tool.rain
pub var speed = Speed.normal
pub var brush_radius: BrushRadius = 4

pub var report = Report(@world, [])

// The id of the lake or island that's picked out on the map.
pub var selected: Size? = none

// This is read from the world and not the report, so that the map's marks keep up with a spade.
pub live gauge = if @selected is some(id) { gauges.read(@world, id) } else { none }

var history = undo.History<Snapshot>.new(20)

pub live can_undo = @history.can_undo()
pub live can_redo = @history.can_redo()
pub live has_passed = @world.trial.is_passed()

task play {
  var last_frame = await Window.next_frame(), unspent = tick_seconds / 4.0
  loop {
    now = await Window.next_frame()

    // Ticks are all the same length. A hidden tab gets no frames, so the gap is limited.
    unspent += min((now - last_frame) / 1000.0, 0.25)
    last_frame = now
    while unspent >= tick_seconds {
      tick()
      unspent -= tick_seconds
    }
  }
}

task keep_report {
  loop {
    await sleep(200ms)
    @report = Report(@world, @report.entries)
  }
}

fn tick() {
  strokes.tick()
  @world.glide_clouds()
  for _ in 0..@speed.steps_per_tick { @world.step() }
}

pub fn snapshot() -> Snapshot { Snapshot { commission: @commission, world: @world } }

// An id may mean someone else in another world, so nothing stays selected.
fn switch_to(take other: Snapshot) {
  (@commission, @world, @selected) = (other.commission, other.world, none)
  @report = Report(@world, [])
  save()
}

pub fn save() { @saved.set(SavedMap(@commission, @world)) }

// ## What a stroke does to the game

pub fn moor_cloud(cloud: Size, place: Vec2) { @world.moor_cloud(cloud, place) }

pub fn sculpt(sweep: Sweep) {
  @world.sculpt(sweep)

  // Even while time is stopped, water mustn't be left standing on top of a new hill.
  if @speed == :paused { @world.settle() }
}

pub fn add_undo_step(take before: Snapshot) { @history.record(before) }

// Unlike Undo, this leaves nothing to redo, and doesn't save.
pub fn rewind_world(take earlier: World) { @world = earlier }

// ## What the controls do

// Undo goes back to the map that's left.
pub fn begin(chosen: Commission?) {
  strokes.finish_and_save()
  @history.record(snapshot())
  fresh = chosen?.world() else World(maps.archipelago(u16(Random.below(10_000))), 3)
  switch_to(Snapshot { commission: chosen, world: fresh })
  @speed = :normal
}

// Takes the world back to the moment before the last stroke or change of map, weather and all.
pub fn take_back() {
  strokes.finish_and_save()
  var current = snapshot()
  if @history.undo(edit current) { switch_to(current) }
}

pub fn redo() {
  strokes.finish_and_save()
  var current = snapshot()
  if @history.redo(edit current) { switch_to(current) }
}

// Choosing the same one again lets it go.
pub fn select(id: Size) {
  @selected = if @selected == id { none } else { id }
}

pub fn free_clouds() {
  @world.free_clouds()
  save()
}

pub fn choose_tool(chosen: Tool) { @tool = chosen }
pub fn set_speed(chosen: Speed) { @speed = chosen }

// A radius that's out of range is ignored.
pub fn set_brush_radius(radius: Int) { @brush_radius = BrushRadius.of(radius) else return }
