// The page: it finds a GPU, and draws the valley on each frame.
import browser
import gpu
import graphics
import shading { Camera2d, vec2 }
import ./draw/scene { Scene }
import ./river/bed { Bed }
import ./river/map

var screen: HTMLCanvasElement? = none
var has_gpu: Bool? = none

// A browser may take its GPU away, as after a long sleep, and then have none for a while.
task find_gpu {
  loop {
    @has_gpu = await gpu.start()
    if @has_gpu == true {
      await gpu.lost()
      @has_gpu = none
    }

    await sleep(2s)
  }
}

task play {
  run while @has_gpu == true and @screen is some(canvas)

  scene = Scene(Bed())
  loop {
    now = await Window.next_frame()
    graphics.resize_to_display(canvas)
    size = vec2(1, F32(canvas.height) / F32(max(canvas.width, 1))) * map.size.x
    scene.draw(canvas, Camera2d { top_left: (map.size - size) / 2, size }, F32(now / 1000.0))
  }
}

view Page() {
  <main>
    <canvas
      role="img"
      aria-label="A branching river in spring"
      on.mount={@screen = element}
    ></canvas>
    if @has_gpu == false { <p>"This page needs WebGPU."</p> }
  </main>
}
