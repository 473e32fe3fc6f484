// The rolling stock: five kinds of freight car, and a steam engine.
import shading { Rgb, Vec2, srgb, vec2 }
import ../motion/map { Pose }
import ../motion/vehicles { PlacedCar, chimney_ahead }
import ./palette { brass, color_for, ink, iron, signal_red }
import ./shapes { Shape, Surface, disc, number }
import ./sky { Sky }

const body = vec2(0.88, 0.64)
const boiler_green = srgb(0x1f6a52)
const cab_roof = srgb(0xe8e0cc)

type Kind = boxcar | tanker | hopper | container | gondola

// A box on a vehicle, this far ahead of its middle.
fn part(
  pose: Pose,
  ahead: F32,
  size: Vec2,
  color: Rgb,
  corner: F32 = 0.03,
  surface: Surface = :flat,
) -> Shape {
  Shape { pose: pose.moved(ahead), size, color, corner, surface }
}

// The same box at both ends of a car.
fn pair(pose: Pose, ahead: F32, size: Vec2, color: Rgb, corner: F32 = 0.01) -> List<Shape> {
  [part(pose, ahead, size, color, corner: corner), part(pose, -ahead, size, color, corner: corner)]
}

pub fn car_shadow(pose: Pose, sky: Sky, height: F32 = 0.26) -> Shape {
  part(pose, 0, body, iron, corner: 0.1).shadow(height, sky)
}

pub fn car(placed: PlacedCar) -> List<Shape> {
  pose = placed.pose
  kind = Kind.all[(placed.car.id * 7 + placed.car.id / 3) % Kind.all.size]
  [part(pose, 0, vec2(1.02, 0.1), iron), part(pose, 0, vec2(0.93, 0.56), iron)]
    + car_body(kind, pose, color_for(placed.car.stop))
    + number(placed.car.stop, pose.at, 0.29, ink)
}

// Each kind leaves the middle of its roof clear for the number.
fn car_body(kind: Kind, pose: Pose, color: Rgb) -> List<Shape> {
  (dark, pale) = (color * 0.42, color * 0.75 + 0.22)
  match kind {
    :boxcar => [part(pose, 0, body, dark), part(pose, 0, body - 0.07, color, surface: :gable)]
    :tanker => [part(pose, 0, body, color, corner: 0.27, surface: :barrel)]
      + pair(pose, 0.33, vec2(0.035, 0.54), dark)
    :hopper => [part(pose, 0, body, color, corner: 0.12, surface: :gable)]
      + pair(pose, 0.36, vec2(0.1, 0.36), dark, corner: 0.05)
    :container => [part(pose, 0, body, color)]
      + pair(pose, 0.33, vec2(0.03, 0.6), dark)
      + pair(pose, 0.4, vec2(0.03, 0.6), dark)
    :gondola => [
      part(pose, 0, body, pale),
      part(pose, 0, body - 0.1, color, corner: 0.1, surface: :gravel),
    ]
  }
}

pub fn engine_shadow(pose: Pose, sky: Sky) -> Shape {
  part(pose, 0, vec2(2.5, 0.66), iron, corner: 0.1).shadow(0.34, sky)
}

// An engine's pose heads toward its train, so its front is behind.
pub fn engine(pose: Pose) -> List<Shape> {
  [
    part(pose, 0, vec2(2.64, 0.1), iron),
    part(pose, -0.4, vec2(1.7, 0.68), iron),
    part(pose, -1.22, vec2(0.1, 0.72), signal_red),
  ]
    + boiler(pose)
    + [part(pose, 0.18, vec2(0.58, 0.72), cab_roof, corner: 0.07, surface: :gable)]
    + tender(pose)
}

fn boiler(pose: Pose) -> List<Shape> {
  [
    part(pose, -0.9, vec2(0.36, 0.78), iron * 2.5, corner: 0.06, surface: :barrel),
    part(pose, -0.55, vec2(1.2, 0.5), boiler_green, corner: 0.1, surface: :barrel),
    part(pose, -0.72, vec2(0.035, 0.5), brass, surface: :barrel),
    part(pose, -0.25, vec2(0.035, 0.5), brass, surface: :barrel),
    disc(pose.offset(-0.48, 0), 0.12, brass, surface: :dome),
    disc(pose.offset(chimney_ahead, 0), 0.15, brass),
    disc(pose.offset(chimney_ahead, 0), 0.11, ink),
  ]
}

fn tender(pose: Pose) -> List<Shape> {
  [
    part(pose, 0.88, vec2(0.72, 0.66), boiler_green, corner: 0.07),
    part(pose, 0.82, vec2(0.48, 0.5), iron, corner: 0.14, surface: :gravel),
  ]
}
