// The buildings and ironwork around the yard.
import shading { Rgb, Vec2, direction, random, srgb, vec2 }
import ../motion/map { Pose }
import ./scenery { Prop }
import ./shapes { Shape, disc, upright }

const slate = srgb(0x68727e)
const tile = srgb(0x96604a)
const brick = srgb(0x5e3e34)
const planks = srgb(0x8a7454)
const ochre = srgb(0xa88a48)

pub const tower = vec2(10.6, 5.4)
pub const tank = vec2(5.6, 3.6)
pub const cottages: List<Vec2> = [vec2(8.2, 13.2), vec2(11.2, 13.5)]

// Floodlights stand along the lead, by the hump, and around the fan.
pub const masts: List<Vec2> = [
  vec2(4.2, 6), vec2(9.6, 10.3), vec2(14, 1.6), vec2(16.6, 4.9), vec2(17.4, 13.2), vec2(26, 2.9),
  vec2(27, 14.5), vec2(35.5, 2.9), vec2(36.5, 14.5), vec2(45, 2.9),
]

pub fn props() -> List<Prop> {
  house(upright(tower), vec2(2.1, 1.3), slate, 0.9)
    + cottages.flat_map(
      at => house(Pose { at, heading: direction(0.66 - at.x / 15) }, vec2(1.9, 1.2), tile, 0.5)
    )
    + water_tank()
    + spare_sleepers()
    + masts.flat_map(mast)
    + ironwork(-1)
    + ironwork(1)
}

fn house(pose: Pose, size: Vec2, color: Rgb, height: F32) -> List<Prop> {
  chimney = Shape {
    pose: pose.moved(size.x * 0.28, right: -0.25),
    size: vec2(0.26, 0.26),
    color: brick,
  }

  [
    Prop { shape: Shape { pose, size: size + 0.1, color: color * 0.35, corner: 0.04 }, height },
    Prop { shape: Shape { pose, size, color, surface: :gable } },
    Prop { shape: Shape { pose, size: vec2(size.x, 0.06), color: color * 1.6 } },
    Prop { shape: chimney },
  ]
}

fn water_tank() -> List<Prop> {
  [
    Prop { shape: disc(tank, 0.85, planks * 0.5), height: 1.1 },
    Prop { shape: disc(tank, 0.76, planks, surface: :dome) },
    Prop { shape: disc(tank, 0.1, brick, surface: :dome) },
  ]
}

fn spare_sleepers() -> List<Prop> {
  List.filled_by(7, k => {
    pose = Pose { at: vec2(14.2 + F32(k) * 0.17, 13.2), heading: direction(1.5 + random(k) * 0.14) }
    color = planks * (0.5 + random(k + 9) * 0.4)
    Prop { shape: Shape { pose, size: vec2(0.9, 0.13), color }, height: 0.15 }
  })
}

// The pole is hidden under its lamp, and is only there for its shadow.
fn mast(at: Vec2) -> List<Prop> {
  List.filled_by(12, k => Prop { shape: disc(at, 0.05, slate), height: F32(k) * 0.1 }) + [
    Prop { shape: disc(at, 0.17, slate * 0.3), height: 1.3 },
    Prop { shape: disc(at, 0.11, slate * 2, surface: :dome) },
  ]
}

// One side of the bridge over the stream, and of the retarder that steadies cars below the hump.
fn ironwork(side: F32) -> List<Prop> {
  girder = Shape {
    pose: upright(vec2(-1.6, side * 0.55)),
    size: vec2(3.2, 0.2),
    color: tile,
    surface: :barrel,
  }

  shoes = List.filled_by(5, k => {
    pose = upright(map.crest_place + vec2(1.9 + F32(k) * 0.36, side * 0.44))
    Prop { shape: Shape { pose, size: vec2(0.3, 0.14), color: ochre, corner: 0.03 }, height: 0.08 }
  })

  shoes + [Prop { shape: girder, height: 0.35 }]
}
