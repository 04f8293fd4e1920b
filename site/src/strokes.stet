// A stroke is one whole press of the map, from when a hand comes down until it's lifted. This file
// decides which hand has the map, and has all that a stroke does. ui/map/ reports what each hand is
// doing.
import shading { Vec2 }
import ./game { Snapshot }
import ./rules/seasons
import ./rules/tools { Spade, Sweep }

// Whatever can press the map, with its pointer's id. A pen counts as a mouse.
pub type Hand = keys | mouse(Int) | finger(Int)

// What a stroke has hold of. A spade was last applied at `from`.
type Hold = cloud(Size) | spade(spade: Spade, from: Vec2)

// It has lasted for `ticks`, and `before` is how things were when it began.
data Stroke { hold: Hold, before: Snapshot, ticks: Int = 0 }

// The two fingers of a pinch come down within this many ticks of each other.
const pinch_ticks = seasons.steps_per_second * 2 / 3

// ## Who has the map

// The one hand that has the map, where it points if it's over the map, and the stroke it's making.
var owner: Hand? = none
pub var place: Vec2? = none
var stroke: Stroke? = none

pub live keys_have_map = @owner == :keys

pub fn is_under_way() -> Bool { @stroke is not none }

// Any hand may take the map between strokes, but none may take it during another's. Returns whether
// this one now has it.
pub fn take_map(hand: Hand) -> ignorable Bool {
  if @owner == hand { return true }
  if is_under_way() { return false }
  take_map_from_keys()
  @owner = hand
  true
}

// Their cursor goes too, and any stroke that they were making is over.
pub fn take_map_from_keys() {
  if not @keys_have_map { return }
  finish_and_save()
  (@owner, @place) = (none, none)
}

pub fn point(hand: Hand, at: Vec2) {
  if take_map(hand) { @place = at }
}

// A pointer that goes off the map doesn't take it from the keys.
pub fn point_off_map(hand: Hand) {
  if not @keys_have_map and take_map(hand) { @place = none }
}

// ## From a stroke's beginning to its end

// Rain takes the cloud that's drawn there, if there's one, and otherwise calls the nearest.
pub fn begin(hand: Hand, at: Vec2, cloud_there: Size?) {
  if not take_map(hand) { return }
  finish_and_save()
  @place = at
  hold: Hold = if game.tool.spade is some(spade) {
    :spade(spade, at)
  } else {
    :cloud(cloud_there else (game.world.nearest_cloud(at) else return))
  }

  @stroke = Stroke { hold, before: game.snapshot() }
}

pub fn tick() {
  use_tool()
  if edit @stroke is some(current) { current.ticks += 1 }
}

fn use_tool() {
  to = @place else return
  edit current = @stroke else return
  match current.hold {
    :cloud(cloud) => game.moor_cloud(cloud, to)
    :spade(spade, from) => {
      game.sculpt(Sweep { spade, from, to, radius: F32(game.brush_radius) })
      current.hold = :spade(spade, to)
    }
  }
}

// Ends the stroke, if there's one, whoever is making it. The tool is used once more, so that a tap
// or a flick between two ticks still counts. Undo can take back a spade's stroke, but not Rain's.
pub fn finish_and_save() {
  use_tool()
  Stroke { hold, before, .. } = @stroke.take() else return
  if hold is :spade(_, _) { game.add_undo_step(before) }
  game.save()
}

// Lifting one hand doesn't end another's stroke.
pub fn finish_if_made_by(hand: Hand) {
  if @owner == hand { finish_and_save() }
}

// Call this as a finger lands, since it makes a pinch of another finger's stroke. That one wasn't
// meant to dig or to call a cloud, unless it has been down for a while, and then its work is kept.
pub fn make_way_for_pinch() {
  if @owner is not some(:finger(_)) { return }
  if @stroke is some(current) and current.ticks < pinch_ticks {
    game.rewind_world(current.before.world)
    @stroke = none
  } else {
    finish_and_save()
  }
}

// A button or a key that's let go in another window is never reported.
task finish_on_leaving_window {
  loop {
    await Window.wait_for(["blur"])
    finish_and_save()
  }
}
