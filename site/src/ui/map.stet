// The canvas that shows the map.
import browser
import gpu
import graphics
import shading { vec2 }
import ../draw/camera
import ../draw/scene { Shot }
import ../game

var screen: HTMLCanvasElement? = none
var has_gpu: Bool? = none

// A browser may take its GPU away, as after a long sleep, and then have none for a while.
task find_gpu {
  loop {
    @has_gpu = await gpu.start()
    if @has_gpu == true {
      await gpu.lost()
      @has_gpu = none
    }

    await sleep(2s)
  }
}

task paint {
  run while @has_gpu == true and @screen is some(canvas)

  var last_frame = await Window.next_frame()
  loop {
    now = await Window.next_frame()
    graphics.resize_to_display(canvas)
    shot = Shot {
      camera: camera.fitted(vec2(F32(canvas.width), F32(canvas.height))),
      // An F32 is too coarse for smooth waves after some hours, so their clock starts over.
      time: F32(now / 1000.0 % 3600.0),
      elapsed: F32((now - last_frame) / 1000.0),
    }

    scene.draw(canvas, game.world, shot)
    last_frame = now
  }
}

pub view MapView() {
  <div class="map">
    <canvas
      role="img"
      aria-label="A map of islands and lakes, colored by how deeply each is nested"
      on.mount={@screen = element}
    ></canvas>
    if @has_gpu == false {
      <p class="no-gpu" role="alert">"This map needs a browser with WebGPU."</p>
    }
  </div>
}
