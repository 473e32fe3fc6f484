// Draws the yard, from the ground up.
import browser
import gpu
import graphics { Frame, Texture }
import shading { Camera2d, black }
import ../motion/railway { Railway }
import ../motion/targets { Pointing }
import ./fittings
import ./font
import ./ground
import ./rails
import ./scenery { Prop }
import ./shapes { Shape }
import ./sky { Sky }
import ./trains

// What stays on the GPU from frame to frame. `rails` was laid for sidings with these `ends`.
pub type Scene {
  pub readonly atlas: Texture,
  props: gpu.Buffer<Prop>,
  rails: gpu.Buffer<Shape>,
  ends: List<F32> = [],
}

pub fn Scene.new() -> Scene {
  Scene {
    atlas: font.new(),
    props: gpu.Buffer.of(scenery.props()),
    rails: gpu.Buffer.of(rails.shapes([])),
  }
}

pub fn Scene.draw(
  edit self,
  canvas: HTMLCanvasElement,
  camera: Camera2d,
  railway: Railway,
  pointing: Pointing,
  time: F32,
) {
  ends = railway.spurs.map(spur => spur.end)
  if ends != @ends { (@ends, @rails) = (ends, gpu.Buffer.of(rails.shapes(ends))) }
  frame = Frame(canvas)
  sky = Sky(time, camera.size.x / F32(frame.width))
  frame.render_to_screen(black, (edit pass) => {
    pass.camera = camera
    pass.fill(pixel => ground.color_at(pixel.position_2d(), sky))
    shapes.draw(edit pass, @rails, @atlas, sky)
    scenery.draw(edit pass, @props, sky)
    moving = fittings.trackside(railway, sky)
      + trains.shapes(railway, pointing, sky)
      + fittings.controls(railway, pointing.target)
      + trains.carried(railway, pointing, sky)
    shapes.draw(edit pass, gpu.Buffer.of(moving), @atlas, sky)
  })
}
