// The page: it finds a GPU, and draws the valley on each frame.
import browser
import gpu
import graphics
import extra/gestures
import extra/zoomable/buttons { Buttons }
import ./camera { Camera }
import ./draw/scene { Scene }
import ./valley/drift { step_seconds }
import ./valley/valley { Valley }

var screen: HTMLCanvasElement? = none
var camera = Camera()
var pointers = gestures.Pointers()
var has_gpu: Bool? = none

// A browser may take its GPU away, as after a long sleep, and then have none for a while.
task find_gpu {
  loop {
    @has_gpu = await gpu.start()
    if @has_gpu == true {
      await gpu.lost()
      @has_gpu = none
    }

    await sleep(2s)
  }
}

task play {
  run while @has_gpu == true and @screen is some(canvas)

  var valley = Valley(1)
  valley.toggle_dam(:garnet)
  valley.toggle_dam(:jade)
  scene = Scene(valley)
  var last_frame = await Window.next_frame(), lag: F32 = 0
  loop {
    now = await Window.next_frame()

    // Steps are all the same length. A hidden tab gets no frames, so the gap is limited.
    lag += F32(min(now - last_frame, 250.0) / 1000.0)
    last_frame = now
    while lag >= step_seconds {
      valley.step()
      lag -= step_seconds
    }

    graphics.resize_to_display(canvas)
    (width, height) = Window.size()
    @camera.resize(width, height)
    scene.draw(canvas, @camera.shown(), valley, lag)
  }
}

fn zoom_by(scale: F64) {
  (width, height) = Window.size()
  @camera.follow(gestures.Motion { x: F64(width) / 2.0, y: F64(height) / 2.0, scale })
}

fn steer_by_key(event: KeyEvent) {
  (width, height) = Window.size()
  if gestures.key(event, F64(width), F64(height)) is some(motion) { @camera.follow(motion) }
}

view Page() {
  <main class="dark">
    <canvas
      role="img"
      aria-label="A branching river in spring, full of logs"
      tabindex="0"
      on.mount={@screen = element}
      on.pointerdown={@pointers.press(event)}
      on.pointermove={if @pointers.move(event) is some(motion) { @camera.follow(motion) }}
      on.pointerup={@pointers.lift(event)}
      on.pointercancel={@pointers.cancel(event)}
      on.wheel.prevent={@camera.follow(gestures.wheel(event, always_zooms: true))}
      on.keydown={steer_by_key(event)}
    ></canvas>
    <Buttons
      can_zoom_in={@camera.can_zoom_in()}
      can_zoom_out={@camera.can_zoom_out()}
      on.zoom={zoom_by(value)}
    />
    if @has_gpu == false { <p class="no-gpu">"This page needs WebGPU."</p> }
  </main>
}
