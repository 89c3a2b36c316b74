// The page: it finds a GPU, and draws the valley on each frame.
import browser
import gpu
import graphics
import shading { Camera2d, vec2 }
import ./draw/scene { Scene }
import ./river/map
import ./valley/drift { step_seconds }
import ./valley/valley { Valley }

var screen: HTMLCanvasElement? = none
var has_gpu: Bool? = none

// A browser may take its GPU away, as after a long sleep, and then have none for a while.
task find_gpu {
  loop {
    @has_gpu = await gpu.start()
    if @has_gpu == true {
      await gpu.lost()
      @has_gpu = none
    }

    await sleep(2s)
  }
}

task play {
  run while @has_gpu == true and @screen is some(canvas)

  var valley = Valley(1)
  valley.toggle_dam(:garnet)
  valley.toggle_dam(:jade)
  scene = Scene(valley)
  var last_frame = await Window.next_frame(), lag: F32 = 0
  loop {
    now = await Window.next_frame()

    // Steps are all the same length. A hidden tab gets no frames, so the gap is limited.
    lag += F32(min(now - last_frame, 250.0) / 1000.0)
    last_frame = now
    while lag >= step_seconds {
      valley.step()
      lag -= step_seconds
    }

    graphics.resize_to_display(canvas)
    size = vec2(1, F32(canvas.height) / F32(max(canvas.width, 1))) * map.size.x
    scene.draw(canvas, Camera2d { top_left: (map.size - size) / 2, size }, valley, lag)
  }
}

view Page() {
  <main>
    <canvas
      role="img"
      aria-label="A branching river in spring"
      on.mount={@screen = element}
    ></canvas>
    if @has_gpu == false { <p>"This page needs WebGPU."</p> }
  </main>
}
