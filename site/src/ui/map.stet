// The canvas that shows the map.
import browser
import gpu
import graphics
import shading { Vec2, vec2 }
import ../draw/camera
import ../draw/marks { Brush }
import ../draw/scene { Scene, Shot }
import ../game
import ./labels { Labels }

var screen: HTMLCanvasElement? = none
var has_gpu: Bool? = none

// The canvas's size in CSS pixels.
var size = vec2(1, 1)
live shown = camera.fitted(@size)

// A browser may take its GPU away, as after a long sleep, and then have none for a while.
task find_gpu {
  loop {
    @has_gpu = await gpu.start()
    if @has_gpu == true {
      await gpu.lost()
      @has_gpu = none
    }

    await sleep(2s)
  }
}

task paint {
  run while @has_gpu == true and @screen is some(canvas)

  var scenery = Scene()
  var last_frame = await Window.next_frame()
  loop {
    now = await Window.next_frame()
    graphics.resize_to_display(canvas)
    @size = vec2(F32(canvas.client_width), F32(canvas.client_height))
    shot = Shot {
      camera: @shown,
      selected: game.selected,
      // An F32 is too coarse for smooth waves after some hours, so their clock starts over.
      time: F32(now / 1000.0 % 3600.0),
      brush: if game.tool == :rain {
        none
      } else {
        game.pointer.map(at => Brush { at, radius: F32(game.brush_radius) })
      },
      elapsed: F32((now - last_frame) / 1000.0),
    }

    scenery.draw(canvas, game.world, shot)
    last_frame = now
  }
}

fn place_of(event: PointerEvent) -> Vec2 {
  across = vec2(F32(event.x / max(event.width, 1.0)), F32(event.y / max(event.height, 1.0)))
  @shown.top_left + across * @shown.size
}

pub view MapView() {
  <div class="map">
    <canvas
      role="img"
      aria-label="A map of islands and lakes, colored by how deeply each is nested"
      on.mount={@screen = element}
      on.pointerdown={if event.button == 0 { game.press(place_of(event)) }}
      on.pointermove={game.point(place_of(event))}
      on.pointerup={game.release()}
      on.pointercancel={game.release()}
      on.pointerleave={game.point(none)}
    ></canvas>
    if @has_gpu == true { <Labels camera={@shown} width={@size.x}/> }
    if @has_gpu == false {
      <p class="no-gpu" role="alert">"This map needs a browser with WebGPU."</p>
    }
  </div>
}
