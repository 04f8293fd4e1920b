// The canvas that shows the map, and what lies over it. Its parts are in map/.
import browser
import extra/gestures
import ../strokes
import ./labels { Labels }
import ./map/cursor { Cursor }
import ./map/painter
import ./map/pointer
import ./map/viewport
import ./shield

fn zoom_out(click: PointerEvent) {
  viewport.show_whole_map()
  shield.raise(click)
}

pub view MapView() {
  <div class="map">
    <canvas
      id="map"
      role="application"
      tabindex="0"
      aria-label="A map of islands and lakes, colored by how deeply each is nested"
      on.mount={painter.paint_on(element)}
      on.pointerdown={pointer.down(event)}
      on.pointermove={pointer.move(event)}
      on.pointerup={pointer.up(event)}
      on.pointercancel={pointer.up(event)}
      on.pointerleave={pointer.leave(event)}
      on.wheel.prevent={viewport.follow(gestures.wheel(event, always_zooms: true))}
      on.contextmenu.prevent={}
      on.keydown={cursor.key_down(event)}
      on.keyup={cursor.key_up(event)}
      on.blur={strokes.take_map_from_keys()}
    ></canvas>
    if painter.has_gpu == true {
      <Labels camera={viewport.camera}/>
    }
    <Cursor/>
    if viewport.camera.is_zoomed() {
      <button class="zoom-out small" on.click={zoom_out(event)}>"Whole map"</button>
    }
    if painter.has_gpu == false {
      <p class="no-gpu" role="alert">"This map needs a browser with WebGPU."</p>
    }
  </div>
}
