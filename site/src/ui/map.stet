// The canvas that shows the map.
import browser
import gpu
import graphics
import shading { Vec2, vec2 }
import extra/gestures
import ../draw/camera as cameras { Camera }
import ../draw/marks { Brush }
import ../draw/scene { Scene, Shot }
import ../draw/sky
import ../game { Hand }
import ../rules/grid { columns, rows }
import ../rules/seasons
import ./labels { Labels }
import ./shield

var screen: HTMLCanvasElement? = none
var has_gpu: Bool? = none

var camera = Camera(vec2(1, 1))
var pointers = gestures.Pointers.new()

// The keys move a cursor, which stands in for the pointer while they're steering.
var cursor = vec2(columns, rows) / 2
var is_steering = false

// A browser may take its GPU away, as after a long sleep, and then have none for a while.
task find_gpu {
  loop {
    @has_gpu = await gpu.start()
    if @has_gpu == true {
      await gpu.lost()
      @has_gpu = none
    }

    await sleep(2s)
  }
}

// A button or a key that's let go in another window is never reported.
task end_stroke_on_leaving {
  loop {
    await Window.wait_for(["blur"])
    game.release()
  }
}

task paint {
  run while @has_gpu == true and @screen is some(canvas)

  var scenery = Scene()
  var last_frame = await Window.next_frame()
  loop {
    now = await Window.next_frame()
    graphics.resize_to_display(canvas)
    size = vec2(F32(canvas.client_width), F32(canvas.client_height))
    if size != @camera.size { @camera = Camera(size) }
    shot = Shot {
      camera: @camera.shown(),
      selected: game.selected,
      time: picture_time(now),
      brush: if game.tool == :rain {
        none
      } else {
        game.pointer.map(at => Brush { at, radius: F32(game.brush_radius) })
      },
      elapsed: F32((now - last_frame) / 1000.0),
    }

    scenery.draw(canvas, game.world, game.report.entries, game.gauge, shot)
    last_frame = now
  }
}

// An F32 is too coarse for smooth waves after some hours, so their clock starts over.
fn picture_time(milliseconds: F64) -> F32 { F32(milliseconds / 1000.0 % 3600.0) }

fn press_map(hand: Hand, place: Vec2, time_stamp: F64) {
  wetness = seasons.wetness(game.world.time)
  cloud = sky.cloud_at(game.world.clouds, place, picture_time(time_stamp), wetness)
  game.press(hand, place, cloud)
}

fn hand_of(event: PointerEvent) -> Hand {
  if event.touch { :finger(event.id) } else { :mouse(event.id) }
}

// The browser has a bit for each button that's down. The lowest is the main one, or a finger.
fn buttons_down(event: PointerEvent) -> Int {
  browser.event_of(event.handle)?.as<MouseEvent>()?.buttons else panic("it's a pointer's event")
}

fn press(event: PointerEvent) {
  @pointers.press(event)
  if event.touch and game.holder is some(:finger(_)) { game.make_way_for_pinch() }
  if not game.heeds(hand_of(event)) { return }
  stop_steering()
  if @pointers.count() == 1 and event.button == 0 {
    press_map(hand_of(event), @camera.place_at(event.x, event.y), event.time_stamp)
  }
}

// Any drag that isn't a stroke pans the map.
fn move(event: PointerEvent) {
  // There's no pointerup for a button that comes up while another is down, or out of the page's
  // hearing. There's only a move without it.
  buttons = buttons_down(event)
  if buttons & 1 == 0 { game.lift(hand_of(event)) }
  if buttons == 0 { @pointers.cancel(event) }

  if game.holder is none { stop_steering() }
  if @pointers.move(event) is some(motion) and game.holder is none { @camera.follow(motion) }
  game.point(hand_of(event), @camera.place_at(event.x, event.y))
}

fn lift(event: PointerEvent) {
  @pointers.lift(event)
  game.lift(hand_of(event))
}

fn press_key(event: KeyEvent) {
  // A Mac doesn't report a key that comes up while Command is down.
  if event.meta { game.lift(:keys) }
  if event.ctrl or event.meta or event.alt { return }
  stride: F32 = if event.shift { 5 } else { 1 }
  match event.key {
    "ArrowLeft" => steer(vec2(-stride, 0))
    "ArrowRight" => steer(vec2(stride, 0))
    "ArrowUp" => steer(vec2(0, -stride))
    "ArrowDown" => steer(vec2(0, stride))
    " " => if not event.repeat {
      steer(Vec2.zero())
      press_map(:keys, @cursor, event.time_stamp)
    }
    else => {
      @camera.follow(gestures.key(event, F64(@camera.size.x), F64(@camera.size.y)) else return)
      steer(Vec2.zero())
    }
  }

  event.prevent_default()
}

fn steer(step: Vec2) {
  if not game.heeds(:keys) { return }

  // The cursor takes over from wherever the mouse was left.
  @cursor = ((game.pointer else @cursor) + step).max(Vec2.zero()).min(vec2(columns, rows))
  @is_steering = true
  @camera.bring_into_view(@cursor)
  game.point(:keys, @cursor)
}

fn stop_steering() {
  if not @is_steering { return }
  game.lift(:keys)
  game.point(:keys, none)
  @is_steering = false
}

fn zoom_out(click: PointerEvent) {
  @camera = Camera(@camera.size)
  shield.raise(click)
}

pub view MapView() {
  <div class="map">
    <canvas
      id="map"
      role="application"
      tabindex="0"
      aria-label="A map of islands and lakes, colored by how deeply each is nested"
      on.mount={@screen = element}
      on.pointerdown={press(event)}
      on.pointermove={move(event)}
      on.pointerup={lift(event)}
      on.pointercancel={lift(event)}
      on.wheel.prevent={@camera.follow(gestures.wheel(event, always_zooms: true))}
      on.contextmenu.prevent={}
      on.pointerleave={if not @is_steering { game.point(hand_of(event), none) }}
      on.keydown={press_key(event)}
      on.keyup={if event.key == " " { game.lift(:keys) }}
      on.blur={stop_steering()}
    ></canvas>
    if @has_gpu == true {
      <Labels camera={@camera}/>
    }
    if @is_steering {
      at = @camera.percent_at(@cursor)
      <span class="cursor" style.left="{F64(at.x)}%" style.top="{F64(at.y)}%"></span>
    }
    if @camera.is_zoomed() {
      <button class="zoom-out small" on.click={zoom_out(event)}>"Whole map"</button>
    }
    if @has_gpu == false {
      <p class="no-gpu" role="alert">"This map needs a browser with WebGPU."</p>
    }
  </div>
}
