// Paints the map on its canvas in every frame, for as long as there's a GPU.
import browser
import gpu
import graphics
import shading { Vec2, vec2 }
import ../../draw/marks { Brush }
import ../../draw/scene { Scene, Shot }
import ../../draw/sky
import ../../game
import ../../rules/seasons
import ../../strokes
import ./viewport

var screen: HTMLCanvasElement? = none

// This is none until the browser has answered.
pub var has_gpu: Bool? = none

pub fn paint_on(canvas: HTMLCanvasElement) { @screen = canvas }

// A browser may take its GPU away, as after a long sleep, and then have none for a while.
task find_gpu {
  loop {
    @has_gpu = await gpu.start()
    if @has_gpu == true {
      await gpu.lost()
      @has_gpu = none
    }

    await sleep(2s)
  }
}

task paint {
  run while @has_gpu == true and @screen is some(canvas)

  var scenery = Scene()
  var last_frame = await Window.next_frame()
  loop {
    now = await Window.next_frame()
    graphics.resize_to_display(canvas)
    viewport.fit(vec2(F32(canvas.client_width), F32(canvas.client_height)))
    shot = Shot {
      camera: viewport.camera.shown(),
      selected: game.selected,
      time: picture_time(now),
      brush: if game.tool == :rain {
        none
      } else {
        strokes.place.map(at => Brush { at, radius: F32(game.brush_radius) })
      },
      elapsed: F32((now - last_frame) / 1000.0),
    }

    scenery.draw(canvas, game.world, game.report.entries, game.gauge, shot)
    last_frame = now
  }
}

// An F32 is too coarse for smooth waves after some hours, so their clock starts over.
fn picture_time(milliseconds: F64) -> F32 { F32(milliseconds / 1000.0 % 3600.0) }

// The cloud that the picture has at a place, at the moment of an event.
pub fn cloud_at(place: Vec2, time_stamp: F64) -> Size? {
  sky.cloud_at(game.world.clouds, place, picture_time(time_stamp), seasons.wetness(game.world.time))
}
