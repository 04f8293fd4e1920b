// Reads the mouse and the fingers on the map. A press by itself, of a finger or the main button,
// begins a stroke. Any other drag pans or pinches the view.
import browser
import extra/gestures
import ../../strokes { Hand }
import ./painter
import ./viewport

// Every pointer that's down, whether or not it has the map.
var pressed = gestures.Pointers.new()

pub fn down(event: PointerEvent) {
  @pressed.press(event)
  if event.touch { strokes.make_way_for_pinch() }
  if @pressed.count() == 1 and event.button == 0 {
    place = viewport.camera.place_at(event.x, event.y)
    strokes.begin(hand_of(event), place, painter.cloud_at(place, event.time_stamp))
  } else {
    strokes.take_map(hand_of(event))
  }
}

pub fn move(event: PointerEvent) {
  // There's no pointerup for a button that comes up while another is down, or out of the page's
  // hearing. There's only a move without it.
  buttons = buttons_down(event)
  if buttons & 1 == 0 { strokes.finish_if_made_by(hand_of(event)) }
  if buttons == 0 { @pressed.cancel(event) }

  if @pressed.move(event) is some(motion) and not strokes.is_under_way() { viewport.follow(motion) }
  strokes.point(hand_of(event), viewport.camera.place_at(event.x, event.y))
}

pub fn up(event: PointerEvent) {
  @pressed.lift(event)
  strokes.finish_if_made_by(hand_of(event))
}

pub fn leave(event: PointerEvent) { strokes.point_off_map(hand_of(event)) }

fn hand_of(event: PointerEvent) -> Hand {
  if event.touch { :finger(event.id) } else { :mouse(event.id) }
}

// The browser has a bit for each button that's down. The lowest is the main one, or a finger.
fn buttons_down(event: PointerEvent) -> Int {
  browser.event_of(event.handle)?.as<MouseEvent>()?.buttons else panic("it's a pointer's event")
}
