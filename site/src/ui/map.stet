// The canvas that shows the map.
import browser
import gpu
import graphics
import shading { Vec2, vec2 }
import ../draw/camera
import ../draw/marks { Brush }
import ../draw/scene { Scene, Shot }
import ../game

var screen: HTMLCanvasElement? = none
var has_gpu: Bool? = none

// A browser may take its GPU away, as after a long sleep, and then have none for a while.
task find_gpu {
  loop {
    @has_gpu = await gpu.start()
    if @has_gpu == true {
      await gpu.lost()
      @has_gpu = none
    }

    await sleep(2s)
  }
}

task paint {
  run while @has_gpu == true and @screen is some(canvas)

  var scenery = Scene()
  var last_frame = await Window.next_frame()
  loop {
    now = await Window.next_frame()
    graphics.resize_to_display(canvas)
    shot = Shot {
      camera: camera.fitted(vec2(F32(canvas.width), F32(canvas.height))),
      // An F32 is too coarse for smooth waves after some hours, so their clock starts over.
      time: F32(now / 1000.0 % 3600.0),
      brush: if game.tool == :rain {
        none
      } else {
        game.pointer.map(at => Brush { at, radius: F32(game.brush_radius) })
      },
      elapsed: F32((now - last_frame) / 1000.0),
    }

    scenery.draw(canvas, game.world, shot)
    last_frame = now
  }
}

fn place_of(event: PointerEvent) -> Vec2 {
  size = vec2(F32(max(event.width, 1.0)), F32(max(event.height, 1.0)))
  shown = camera.fitted(size)
  shown.top_left + vec2(F32(event.x), F32(event.y)) / size * shown.size
}

pub view MapView() {
  <div class="map">
    <canvas
      role="img"
      aria-label="A map of islands and lakes, colored by how deeply each is nested"
      on.mount={@screen = element}
      on.pointerdown={if event.button == 0 { game.press(place_of(event)) }}
      on.pointermove={game.point(place_of(event))}
      on.pointerup={game.release()}
      on.pointercancel={game.release()}
      on.pointerleave={game.point(none)}
    ></canvas>
    if @has_gpu == false {
      <p class="no-gpu" role="alert">"This map needs a browser with WebGPU."</p>
    }
  </div>
}
