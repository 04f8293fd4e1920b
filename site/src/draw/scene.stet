// Draws the world, from the ground up.
import browser
import graphics { Frame }
import shading { Camera2d, black, mix }
import ../rules/census { Entry }
import ../rules/gauge { Gauge }
import ../rules/seasons
import ../rules/world { World }
import ./chart { Chart }
import ./landmark { Landmark }
import ./marks { Brush, Rings }
import ./sky
import ./surface { Mood }
import ./trees { Woods }

// `time` is how many seconds the page has been drawing, and `elapsed` is how long the last frame
// took. `selected` is the id of a lake or an island to pick out.
pub data Shot { camera: Camera2d, time: F32, elapsed: F32, brush: Brush?, selected: Size? }

// What's kept on the GPU from one frame to the next.
pub type Scene {
  woods: Woods,
  rings: Rings = Rings(),
  landmark: Landmark = Landmark(),
  cloud_opacity: F32 = 1,
}

pub fn Scene.new() -> Scene { Scene { woods: Woods() } }

pub fn Scene.draw(
  edit self,
  canvas: HTMLCanvasElement,
  world: World,
  entries: [Entry],
  gauge: Gauge?,
  shot: Shot,
) {
  var frame = Frame.new(canvas)
  easing = min(shot.elapsed * 6, 1)
  chart = Chart(edit frame, world, shot.selected, easing)
  @cloud_opacity = mix(@cloud_opacity, if shot.brush is none { 0.96 } else { 0.3 }, easing)
  @rings.update(world, shot.elapsed)
  @landmark.update(entries, shot.elapsed)
  mood = Mood {
    time: shot.time,
    wetness: seasons.wetness(world.time),
    pixel: shot.camera.size.y / F32(frame.height),
  }

  frame.render_to_screen(black, (edit pass) => {
    pass.camera = shot.camera
    pass.fill(pixel => surface.color_at(pixel, chart, mood))
    @woods.draw(edit pass, chart, mood)
    if gauge is some(reading) { marks.draw_gauge(edit pass, reading, mood) }
    marks.draw_spills(edit pass, world, mood)
    @rings.draw(edit pass, mood)
    @landmark.draw(edit pass, mood)
    sky.draw(edit pass, world.clouds, @cloud_opacity, mood)
    if shot.brush is some(brush) { brush.draw(edit pass, mood) }
  })
}
