// Draws the yard, from the ground up.
import browser
import gpu
import graphics { Frame }
import shading { Camera2d, black }
import ./ground
import ./rails
import ./scenery { Prop }
import ./shapes { Shape }
import ./sky { Sky }

// What stays on the GPU from frame to frame. `rails` was laid for these `ends`.
pub type Scene { props: gpu.Buffer<Prop>, rails: gpu.Buffer<Shape>, ends: List<F32> = [] }

pub fn Scene.new() -> Scene {
  Scene { props: gpu.Buffer.of(scenery.props()), rails: gpu.Buffer.of(rails.shapes([])) }
}

pub fn Scene.draw(edit self, canvas: HTMLCanvasElement, camera: Camera2d, ends: [F32], time: F32) {
  if ends != @ends { (@ends, @rails) = (ends, gpu.Buffer.of(rails.shapes(ends))) }
  frame = Frame(canvas)
  sky = Sky(time, camera.size.x / F32(frame.width))
  frame.render_to_screen(black, (edit pass) => {
    pass.camera = camera
    pass.fill(pixel => ground.color_at(pixel.position_2d(), sky))
    shapes.draw(edit pass, @rails, sky)
    scenery.draw(edit pass, @props, sky)
  })
}
