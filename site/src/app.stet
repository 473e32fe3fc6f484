// The page: it finds a GPU, and draws the world on each frame.
import browser
import gpu
import graphics
import extra/zoomable/buttons { Buttons }
import widgets/tooltips
import ./drawing/cloth
import ./drawing/scene { Scene }
import ./page/camera
import ./page/commands
import ./page/hand
import ./page/header { Header }
import ./page/help_dialog { HelpDialog }
import ./page/captions { caption }
import ./page/levers { Levers }
import ./page/play
import ./page/sound { Bell, Speakers }
import ./page/train_dialog { TrainDialog }

with Bell = Speakers {}

var yard_canvas: HTMLCanvasElement? = none
var tapestry_canvas: HTMLCanvasElement? = none
var has_gpu: Bool? = none

// A browser may take its GPU away, as after a long sleep, and then have none for a while.
task find_gpu {
  loop {
    @has_gpu = await gpu.start()
    if @has_gpu == true {
      await gpu.lost()
      @has_gpu = none
    }

    await sleep(2s)
  }
}

task animate {
  run while @has_gpu == true and @yard_canvas is some(canvas) and @tapestry_canvas is some(strip)

  var scene = Scene(), last_frame = await Window.next_frame()
  loop {
    now = await Window.next_frame()

    // A hidden tab gets no frames, so the gap is limited.
    play.advance(
      F32(min(now - last_frame, 250.0) / 1000),
      hand.is_holding_car or commands.dialog == :train,
    )
    last_frame = now
    graphics.resize_to_display(canvas)
    hand.resize(canvas.client_width, canvas.client_height)
    scene.draw(canvas, hand.viewpoint.camera(), play.railway, hand.pointing, play.time)
    graphics.resize_to_display(strip)
    cloth.draw(strip, play.railway, scene.atlas)
  }
}

view Page() {
  <main class="dark" class.manned={levers.is_manned} on.keydown={commands.press(event)}>
    <Header/>
    <Yard/>
    if levers.is_manned { <Levers/> }
    <canvas
      id="tapestry"
      role="img"
      aria-label="A tapestry, with a stripe for the order of the cars after each pass"
      on.mount={@tapestry_canvas = element}
    ></canvas>
    if commands.dialog == :train { <TrainDialog on.close={commands.close_dialog()}/> }
    if commands.dialog == :help { <HelpDialog on.close={commands.close_dialog()}/> }
    <tooltips.Tooltips/>
  </main>
}

view Yard() {
  live scale = hand.viewpoint.zoom.scale

  <div
    class="yard"
    tabindex="0"
    role="group"
    aria-label="The yard"
    on.keydown={hand.press_key(event)}
  >
    <canvas
      id="yard"
      role="img"
      aria-label="A hump yard, seen from above"
      class.pointing={hand.pointing.target is not none}
      class.carrying={hand.is_holding_car}
      on.mount={@yard_canvas = element}
      on.pointerdown={hand.press(event)}
      on.pointermove={hand.move(event)}
      on.pointerup={hand.lift(event)}
      on.pointercancel={hand.cancel(event)}
      on.pointerleave={hand.leave()}
      on.wheel.prevent={hand.turn_wheel(event)}
    ></canvas>
    <Buttons
      can_zoom_in={@scale < camera.closest}
      can_zoom_out={@scale > 1}
      on.zoom={hand.zoom_by(value)}
    />
    if @has_gpu == false {
      <p class="no-gpu">"This page needs WebGPU."</p>
    } else {
      <p id="caption">{caption(play.railway, hand.pointing.target)}</p>
    }
  </div>
}
