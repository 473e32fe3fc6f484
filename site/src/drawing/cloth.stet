// Draws the tapestry, as it comes off a loom at the right.
import browser
import gpu
import graphics { Frame, Texture }
import shading { Camera2d, Rgb, Vec2, abs, black, fract, modulo, sin, smoothstep, srgb, vec2 }
import ../motion/daytime { Daytime }
import ../motion/map { Pose }
import ../motion/railway { Railway }
import ./looping { looped_noise }
import ./palette { brass, cream, ink }
import ./shapes { Shape, number, stroke }
import ./sky { Sky }
import ./threads {
  origin, repeat_stripes, row_span, stripe_left, stripe_pitch, stripe_width, top_row, width_at,
}

const height: F32 = 50

// This much bare warp shows to the right of the cloth.
const warp_width: F32 = 12

const indigo = srgb(0x1b1f3a)
const madder = srgb(0x8c2f35)
const wood = srgb(0xa8703c)

pub fn draw(canvas: HTMLCanvasElement, railway: Railway, atlas: Texture) {
  frame = Frame(canvas)
  sky = Sky(Daytime {}, height / F32(frame.height))
  size = vec2(F32(frame.width) * sky.pixel, height)
  edge = edge_of(railway)
  camera = Camera2d { top_left: vec2(edge + warp_width - size.x, 0), size }
  first_number =
    origin(railway.loom) + (camera.top_left.x / stripe_pitch).floor().to_int_clamped() - 1

  frame.render_to_screen(black, (edit pass) => {
    pass.camera = camera
    pass.fill(pixel => ground_at(pixel.position_2d(), edge, sky))
    pass.draw_quads(
      gpu.Buffer.of(threads.threads(railway, first_number)),
      :alpha,
      thread => thread.quad(),
      (pixel, thread) => thread.color_at(pixel, sky.pixel),
    )
    shapes.draw(
      edit pass,
      gpu.Buffer.of(embroidery(railway, first_number) + loom(railway, edge)),
      atlas,
      sky,
    )
  })
}

fn edge_of(railway: Railway) -> F32 {
  F32(railway.loom.wound - F64(origin(railway.loom) + 1)) * stripe_pitch + stripe_width + 3
}

// Plain cloth with a patterned border, as far as its edge, and then the bare warp.
fn ground_at(at: Vec2, edge: F32, sky: Sky) -> Rgb {
  if at.x > edge {
    return (indigo * 0.3).mix(cream * 0.4, sky.coverage(abs(fract(at.y / 1.5) - 0.5) * 1.5 - 0.1))
  }

  from_side = min(at.y, height - at.y)
  zigzag = abs(modulo(at.x, 4.4) - 2.2) * 0.6 + 0.75
  border = madder.mix(brass * 0.7, sky.coverage(abs(from_side - zigzag) - 0.28))
  repeat = repeat_stripes * stripe_pitch
  slubs = looped_noise(vec2(0, at.y * 1.7), vec2(0.15, 0), modulo(at.x, repeat), repeat)
  weave = 0.85 + 0.15 * sin(at.x * 4.2) * sin(at.y * 4.2) + slubs * 0.25
  indigo.mix(border, smoothstep(2.9, 2.7, from_side)) * weave
}

// Under each stripe is the number of its stretches, and a row of diamonds divides the trains.
// A stripe is framed if a person sent any of its cars.
fn embroidery(railway: Railway, first_number: Int) -> List<Shape> {
  var stitched = List<Shape>()
  stripes = railway.dispatcher.tapestry.stripes
  for at, stripe in stripes {
    if stripe.number < first_number or F64(stripe.number) + 0.9 > railway.loom.woven { continue }
    left = stripe_left(stripe.number, railway.loom)
    color = if stripe.stretch_count == 1 { brass } else { cream * 0.7 }
    stitched.append(number(stripe.stretch_count, vec2(left + stripe_width / 2, 43.6), 3, color))
    if stripe.cause == :signaled {
      stitched.append(frame_at(left, width_at(stripes, at, railway.loom)))
    }

    if stripe.cause != :arrival { continue }
    for k in 0..8 {
      pose = Pose { at: vec2(left - 3, top_row + 2.25 + F32(k) * 4.5), heading: vec2(0.707, 0.707) }
      stitched.push(Shape { pose, size: vec2(1.2, 1.2), color: brass * 0.55 })
    }
  }

  stitched
}

// It goes round a stripe and its number.
fn frame_at(left: F32, width: F32) -> List<Shape> {
  (low, high) = (vec2(left - 0.5, top_row - 0.5), vec2(left + width + 0.5, 46.5))
  corners = [low, vec2(high.x, low.y), high, vec2(low.x, high.y)]
  sides = List.filled_by(4, k => (corners[k], corners[(k + 1) % 4]))
  sides.map(((from, to)) => stroke(from, to, 1.7, ink))
    + sides.map(((from, to)) => stroke(from, to, 0.9, brass))
}

// The beam that the warp comes from, and the shuttle, which rests below the cloth between stripes.
fn loom(railway: Railway, edge: F32) -> List<Shape> {
  (beam_x, share) = (edge + warp_width - 2, F32(railway.loom.woven.floor_mod(1)))
  shuttle = vec2(edge + 1.6, top_row + row_span * (1 - share))
  [
    stroke(vec2(beam_x, -2), vec2(beam_x, height + 2), 5, wood * 0.7, surface: :barrel),
    stroke(shuttle - vec2(0, 3.4), shuttle + vec2(0, 3.4), 2.4, wood, surface: :barrel),
    stroke(shuttle - vec2(0, 1.8), shuttle + vec2(0, 1.8), 1.2, cream, surface: :barrel),
  ]
}
