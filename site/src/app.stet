// The page: it finds a GPU, and draws the world on each frame.
import browser
import gpu
import graphics
import shading { vec2 }
import ./drawing/cloth
import ./drawing/scene { Scene }
import ./page/camera
import ./page/header { Header }
import ./page/play

var yard_canvas: HTMLCanvasElement? = none
var tapestry_canvas: HTMLCanvasElement? = none
var has_gpu: Bool? = none

// A browser may take its GPU away, as after a long sleep, and then have none for a while.
task find_gpu {
  loop {
    @has_gpu = await gpu.start()
    if @has_gpu == true {
      await gpu.lost()
      @has_gpu = none
    }

    await sleep(2s)
  }
}

task animate {
  run while @has_gpu == true and @yard_canvas is some(canvas) and @tapestry_canvas is some(strip)

  var scene = Scene(), last_frame = await Window.next_frame()
  loop {
    now = await Window.next_frame()

    // A hidden tab gets no frames, so the gap is limited.
    play.advance(F32(min(now - last_frame, 250.0) / 1000))
    last_frame = now
    graphics.resize_to_display(canvas)
    shown = camera.fitted(vec2(F32(canvas.width), F32(canvas.height)))
    scene.draw(canvas, shown, play.railway, play.time)
    graphics.resize_to_display(strip)
    cloth.draw(strip, play.railway, scene.atlas)
  }
}

view Page() {
  <main class="dark">
    <Header/>
    <div class="yard">
      <canvas
        id="yard"
        role="img"
        aria-label="A hump yard, seen from above"
        on.mount={@yard_canvas = element}
      ></canvas>
      if @has_gpu == false { <p class="no-gpu">"This page needs WebGPU."</p> }
    </div>
    <canvas
      id="tapestry"
      role="img"
      aria-label="A tapestry, with a stripe for the order of the cars after each pass"
      on.mount={@tapestry_canvas = element}
    ></canvas>
  </main>
}
