// The page: it finds a GPU, and draws the world on each frame.
import browser
import gpu
import graphics
import shading { vec2 }
import ./drawing/scene { Scene }
import ./motion/map
import ./page/camera
import ./rules/tracks { siding_count }

var yard_canvas: HTMLCanvasElement? = none
var has_gpu: Bool? = none

// A browser may take its GPU away, as after a long sleep, and then have none for a while.
task find_gpu {
  loop {
    @has_gpu = await gpu.start()
    if @has_gpu == true {
      await gpu.lost()
      @has_gpu = none
    }

    await sleep(2s)
  }
}

task play {
  run while @has_gpu == true and @yard_canvas is some(canvas)

  var scene = Scene()
  ends = List.filled_by(siding_count, siding => map.mouth(siding) + 12)
  loop {
    now = await Window.next_frame()
    graphics.resize_to_display(canvas)
    scene.draw(
      canvas,
      camera.fitted(vec2(F32(canvas.width), F32(canvas.height))),
      ends,
      F32(now / 1000),
    )
  }
}

view Page() {
  <main>
    <canvas
      id="yard"
      role="img"
      aria-label="A hump yard, seen from above"
      on.mount={@yard_canvas = element}
    ></canvas>
    if @has_gpu == false { <p>"This page needs WebGPU."</p> }
  </main>
}
