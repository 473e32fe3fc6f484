// The woods and the buildings around the yard.
import gpu
import graphics { RenderPass }
import shading { Rgb, Vec2, direction, noise, random, srgb, vec2 }
import ../motion/map { Pose }
import ./ground
import ./shapes { Shape, Surface, disc, upright }
import ./sky { Sky }

const evergreen = srgb(0x2f5238)
const leaf = srgb(0x5c8040)
const autumn = srgb(0x9c8a3c)
const slate = srgb(0x68727e)
const tile = srgb(0x96604a)
const brick = srgb(0x5e3e34)
const planks = srgb(0x8a7454)

// Something that stands on the ground, and casts a shadow from its height.
pub data Prop { shape: Shape, height: F32 }

pub fn props() -> List<Prop> { buildings() + trees() + masts.flat_map(mast) }

// The shadows go under all of the props.
pub fn draw(edit pass: RenderPass, standing: gpu.Buffer<Prop>, sky: Sky) {
  pass.draw_quads(
    standing,
    :alpha,
    prop => prop.shape.shadow(prop.height, sky).quad(sky),
    (pixel, prop) => prop.shape.shadow(prop.height, sky).color_at(pixel, sky),
  )
  pass.draw_quads(
    standing,
    :alpha,
    prop => prop.shape.quad(sky),
    (pixel, prop) => prop.shape.color_at(pixel, sky),
  )
}

pub const tower = vec2(10.6, 5.4)
pub const cottages: List<Vec2> = [vec2(8.2, 13.2), vec2(11.2, 13.5)]

// Floodlights stand along the lead, by the hump, and around the fan.
pub const masts: List<Vec2> = [
  vec2(4.2, 6), vec2(9.6, 10.3), vec2(14, 1.6), vec2(16.6, 4.9), vec2(17.4, 13.2), vec2(26, 2.9),
  vec2(27, 14.5), vec2(35.5, 2.9), vec2(36.5, 14.5), vec2(45, 2.9),
]

// The pole is hidden under its lamp, and is only there for its shadow.
fn mast(at: Vec2) -> List<Prop> {
  List.filled_by(12, k => Prop { shape: disc(at, 0.05, slate), height: F32(k) * 0.1 }) + [
    Prop { shape: disc(at, 0.17, slate * 0.3), height: 1.3 },
    Prop { shape: disc(at, 0.11, slate * 2, surface: :dome), height: 0 },
  ]
}

fn buildings() -> List<Prop> {
  var built = house(upright(tower), vec2(2.1, 1.3), slate, 1.1)
  for k, at in cottages {
    built.append(
      house(Pose { at, heading: direction(0.12 - F32(k) * 0.2) }, vec2(1.9, 1.2), tile, 0.5)
    )
  }

  // There's a water tank inside the loop, and a stack of spare sleepers by the fan.
  built.push(Prop { shape: disc(vec2(5.6, 3.6), 0.85, planks * 0.5), height: 1.1 })
  built.push(Prop { shape: disc(vec2(5.6, 3.6), 0.76, planks, surface: :dome), height: 0 })
  built.push(Prop { shape: disc(vec2(5.6, 3.6), 0.1, brick, surface: :dome), height: 0 })
  for k in 0..7 {
    pose = Pose { at: vec2(14.2 + F32(k) * 0.17, 13.2), heading: direction(1.5 + random(k) * 0.14) }
    built.push(Prop {
      shape: Shape { pose, size: vec2(0.9, 0.13), color: planks * (0.5 + random(k + 9) * 0.4) },
      height: 0.15,
    })
  }

  built
}

fn house(pose: Pose, size: Vec2, color: Rgb, height: F32) -> List<Prop> {
  [
    Prop { shape: Shape { pose, size: size + 0.1, color: color * 0.35, corner: 0.04 }, height },
    Prop { shape: Shape { pose, size, color, surface: :gable }, height: 0 },
    Prop { shape: Shape { pose, size: vec2(size.x, 0.06), color: color * 1.6 }, height: 0 },
    Prop {
      shape: Shape { pose: pose.moved(size.x * 0.28, -0.25), size: vec2(0.26, 0.26), color: brick },
      height: 0,
    },
  ]
}

// Trees are scattered well beyond the yard, for windows that are very wide or very tall.
fn trees() -> List<Prop> {
  var planted = List<Prop>()
  for k in 0..9000 {
    at = vec2(random(4 * k) * 110 - 32, random(4 * k + 1) * 100 - 44)
    radius = 0.45 + random(4 * k + 2) * 0.75
    if noise(at * 0.16 + 3) < 0.35 + random(4 * k + 3) * 0.6 or not has_room_for_tree(at, radius) {
      continue
    }

    color = evergreen.mix(leaf, random(k - 9000)).mix(autumn, random(-k).powi(9))
    planted.push(Prop { shape: disc(at, radius, color, surface: :leaves), height: radius * 0.7 })
  }

  planted.sorted_by(tree => (tree.height * 100).to_int_clamped())
}

fn has_room_for_tree(at: Vec2, radius: F32) -> Bool {
  loop_center = map.junction + vec2(0, map.loop_radius)
  clearances = [
    // The space above the lead is kept for marking its stretches.
    if at.x > 4 and at.x < 46 { (at.y + 0.9).abs() - 2 } else { at.y.abs() - 0.7 },
    ((at - loop_center).length() - map.loop_radius).abs() - 0.6,
    (at - map.crest_place - vec2(1.5, 0)).length() - 4.6,
    (at - vec2(5.6, 3.6)).length() - 1,
    (at - vec2(11, 13.3)).length() - 3.8,
    masts.map(place => (at - place).length() - 0.4).min() else 0,
    ground.distance_to_fan(at) - 0.3,
    ground.distance_to_stream(at) + 0.3,
  ]

  clearances.all(clearance => clearance > radius)
}
