// Draws the yard, from the ground up.
import browser
import gpu
import graphics { Frame, Texture }
import shading { Camera2d, black }
import ../motion/daytime { Daytime }
import ../motion/railway { Railway }
import ../motion/targets { Pointing }
import ./buildings
import ./fittings
import ./font
import ./ground
import ./lamps
import ./life
import ./marks
import ./rails
import ./scenery { Prop }
import ./shapes { Shape }
import ./sky { Sky }
import ./trains
import ./woods

// What stays on the GPU from frame to frame. `rails` was laid for sidings with these `ends`.
pub type Scene {
  pub readonly atlas: Texture,
  props: gpu.Buffer<Prop>,
  rails: gpu.Buffer<Shape>,
  ends: List<F32> = [],
}

pub fn Scene.new() -> Scene {
  Scene {
    atlas: font.new(),
    props: gpu.Buffer.of(buildings.props() + woods.props()),
    rails: gpu.Buffer.of(rails.shapes([])),
  }
}

pub fn Scene.draw(
  edit self,
  canvas: HTMLCanvasElement,
  camera: Camera2d,
  railway: Railway,
  pointing: Pointing,
  time: Daytime,
) {
  ends = railway.spurs.map(spur => spur.end)
  if ends != @ends { (@ends, @rails) = (ends, gpu.Buffer.of(rails.shapes(ends))) }
  var frame = Frame(canvas)
  sky = Sky(time, camera.size.x / F32(frame.width))
  light = lamps.light_map(edit frame, camera, railway, sky)
  frame.render_to_screen(black, (edit pass) => {
    pass.camera = camera
    pass.fill(pixel => ground.color_at(pixel.position_2d(), sky))
    shapes.draw(edit pass, @rails, @atlas, sky)
    shapes.draw(edit pass, gpu.Buffer.of(life.sheep(time, sky)), @atlas, sky)
    scenery.draw(edit pass, @props, sky)

    // Night only falls on what's been drawn so far, so that the cars' colors can always be read.
    pass.fill_with_alpha(:multiply, pixel => pixel.sample(light, pixel.uv))
    shapes.draw(edit pass, gpu.Buffer.of(foreground(railway, pointing, sky)), @atlas, sky)
  })
}

fn foreground(railway: Railway, pointing: Pointing, sky: Sky) -> List<Shape> {
  fittings.trackside(railway, sky)
    + marks.routes(railway)
    + trains.shadows(railway, pointing, sky)
    + marks.stretches(railway, pointing.target)
    + trains.vehicles(railway, pointing)
    + life.puffs(railway.steam, sky)
    + lamps.bulbs(railway, sky)
    + marks.switch_list(railway)
    + fittings.controls(railway, pointing.target)
    + trains.carried(railway, pointing, sky)
}
