// Which part of the map is in view, as it's zoomed and panned.
import shading { Vec2, vec2 }
import extra/gestures { Motion }
import ../../draw/camera as cameras { Camera }

pub var camera = Camera(vec2(1, 1))

// A canvas that has changed its size shows the whole map again.
pub fn fit(size: Vec2) {
  if size != @camera.size { @camera = Camera(size) }
}

pub fn show_whole_map() { @camera = Camera(@camera.size) }
pub fn follow(motion: Motion) { @camera.follow(motion) }
pub fn bring_into_view(place: Vec2) { @camera.bring_into_view(place) }
