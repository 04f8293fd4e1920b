// The game that's being played. It runs whether or not there's a GPU to draw it, so losing the GPU
// loses nothing else.
import ./rules/maps
import ./rules/seasons
import ./rules/world { World }

const step_seconds = 1.0 / F64(seasons.steps_per_second)

pub var world = World(maps.crater(), 2)

task play {
  var last_frame = await Window.next_frame(), unspent = step_seconds / 4.0
  loop {
    now = await Window.next_frame()

    // Steps are all the same length. A hidden tab gets no frames, so the gap is limited.
    unspent += min((now - last_frame) / 1000.0, 0.25)
    last_frame = now
    while unspent >= step_seconds {
      @world.step()
      unspent -= step_seconds
    }
  }
}
