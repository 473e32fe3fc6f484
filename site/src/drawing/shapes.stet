// Nearly everything in the yard is built from rounded boxes, which one shader draws.
import gpu
import graphics { Fragment, RenderPass, Texture }
import shading { Quad, Rgb, Rgba, Vec2, noise, sign, smoothstep, vec2 }
import ../motion/map { Pose }
import ./font
import ./sky { Sky }

// How a shape's top catches the light. A gable and a barrel run along its heading.
pub type Surface = flat | gable | barrel | dome | gravel | leaves | glyph(u8)

pub data Shape {
  pose: Pose,
  size: Vec2,
  color: Rgb,
  opacity: F32 = 1,
  corner: F32 = 0,
  blur: F32 = 0,
  surface: Surface = :flat,
}

pub fn upright(at: Vec2) -> Pose { Pose { at, heading: vec2(1, 0) } }

pub fn disc(at: Vec2, radius: F32, color: Rgb, surface: Surface = :flat) -> Shape {
  Shape { pose: upright(at), size: vec2(radius, radius) * 2, color, corner: radius, surface }
}

// A line with round ends.
pub fn stroke(from: Vec2, to: Vec2, width: F32, color: Rgb, surface: Surface = :flat) -> Shape {
  heading = (to - from).normalize() else vec2(1, 0)
  size = vec2((to - from).length() + width, width)
  Shape { pose: Pose { at: from.mix(to, 0.5), heading }, size, color, corner: width / 2, surface }
}

pub fn Shape.faded(self, opacity: F32, blur: F32 = 0) -> Shape {
  Shape { ..self, opacity: @opacity * opacity, blur: @blur + blur }
}

pub fn Shape.enlarged(self, about: Vec2, scale: F32) -> Shape {
  pose = Pose { at: about + (@pose.at - about) * scale, heading: @pose.heading }
  Shape { ..self, pose, size: @size * scale, corner: @corner * scale }
}

// The shadow that a shape casts from this height.
pub fn Shape.shadow(self, height: F32, sky: Sky) -> Shape {
  Shape {
    ..self,
    pose: Pose { at: @pose.at + sky.shadow * height, heading: @pose.heading },
    color: Rgb { r: 0.004, g: 0.008, b: 0.02 },
    opacity: 0.55,
    blur: 0.03 + height * 0.1,
  }
}

// One of the font's glyphs, whose ink is this high.
pub fn glyph(index: Int, at: Vec2, height: F32, color: Rgb) -> Shape {
  Shape { pose: upright(at), size: font.cell * (height / 6), color, surface: :glyph(u8(index)) }
}

pub fn number(value: Int, at: Vec2, height: F32, color: Rgb) -> List<Shape> {
  digits = "{value}"
  List.filled_by(digits.size, place => {
    across = (F32(place) - F32(digits.size - 1) / 2) * height * 0.98
    glyph(digits[place] - '0', at + vec2(across, 0), height, color)
  })
}

// Later shapes cover earlier ones.
pub fn draw(edit pass: RenderPass, shapes: gpu.Buffer<Shape>, atlas: Texture, sky: Sky) {
  pass.draw_quads(
    shapes,
    :alpha,
    shape => shape.quad(sky),
    (pixel, shape) => {
      :glyph(index) = shape.surface else return shape.color_at(pixel, sky)
      unit = shape.size.y / font.cell.y
      distance = font.distance_to_ink(atlas, index, (pixel.position_2d() - shape.pose.at) / unit)
      shape.color.with_alpha(
        shape.opacity * sky.coverage(distance * unit) * smoothstep(1.38, 1, distance)
      )
    },
  )
}

pub fn Shape.quad(self, sky: Sky) -> Quad {
  reach = @size / 2 + (@blur + sky.pixel)
  heading = @pose.heading
  Quad { center: @pose.at, across: heading * reach.x, down: vec2(-heading.y, heading.x) * reach.y }
}

pub fn Shape.color_at(self, pixel: Fragment, sky: Sky) -> Rgba {
  at = pixel.position_2d()
  local = (at - @pose.at).rotate(vec2(@pose.heading.x, -@pose.heading.y))
  share = local / (@size / 2)
  var distance = distance_to_box(local, @size / 2, @corner), lean = Vec2.zero(), grain: F32 = 1
  match @surface {
    :flat | :glyph(_) => {}
    :gable => lean = vec2(0, sign(share.y) * 0.36)
    :barrel => lean = vec2(share.x.powi(9), share.y * (0.4 + share.y * share.y * 0.8))
    :dome => lean = share * (0.4 + share.length_squared() * 0.6)
    :gravel => grain = 0.7 + noise(at * 17) * 0.4 + noise(at * 1.3) * 0.2
    :leaves => {
      clumps = noise(at * 3.4) * 0.65 + noise(at * 9) * 0.35
      distance += (1 - clumps) * @corner * 0.42
      (lean, grain) = (share * 1.1, 0.55 + clumps * 0.9)
    }
  }

  light = grain * sky.light_on(lean.rotate(@pose.heading))
  (@color * light).with_alpha(@opacity * sky.coverage(distance, blur: @blur))
}

// It's negative inside the box, which is centered on the origin.
pub fn distance_to_box(at: Vec2, half_size: Vec2, corner: F32) -> F32 {
  beyond = at.abs() - half_size + corner
  beyond.max(Vec2.zero()).length() + min(max(beyond.x, beyond.y), 0) - corner
}
