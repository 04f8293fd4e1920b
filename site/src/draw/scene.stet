// Draws the world, from the ground up.
import browser
import graphics { Frame }
import shading { Camera2d, black }
import ../rules/seasons
import ../rules/world { World }
import ./chart { Chart }
import ./marks { Brush }
import ./surface { Mood }

// `time` is how many seconds the page has been drawing, and `elapsed` is how long the last frame
// took.
pub data Shot { camera: Camera2d, time: F32, elapsed: F32, brush: Brush? }

pub fn draw(canvas: HTMLCanvasElement, world: World, shot: Shot) {
  var frame = Frame.new(canvas)
  chart = Chart(edit frame, world, min(shot.elapsed * 6, 1))
  mood = Mood {
    time: shot.time,
    wetness: seasons.wetness(world.time),
    pixel: shot.camera.size.y / F32(frame.height),
  }

  frame.render_to_screen(black, (edit pass) => {
    pass.camera = shot.camera
    pass.fill(pixel => surface.color_at(pixel, chart, mood))
    if shot.brush is some(brush) { brush.draw(edit pass, mood) }
  })
}
