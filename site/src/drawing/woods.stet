// The trees, which grow wherever the railway has left them room.
import shading { Vec2, noise, random, srgb, vec2 }
import ../motion/map
import ./buildings
import ./ground
import ./life
import ./scenery { Prop }
import ./shapes { disc, distance_to_box }

const evergreen = srgb(0x2f5238)
const leaf = srgb(0x5c8040)
const autumn = srgb(0x9c8a3c)

// They're scattered well beyond the yard, for windows that are very wide or very tall.
pub fn props() -> List<Prop> {
  var planted = List<Prop>()
  for k in 0..11_000 {
    at = vec2(random(4 * k) * 110 - 32, random(4 * k + 1) * 100 - 44)
    radius = 0.35 + random(4 * k + 2).powi(2) * 0.85
    is_wooded = noise(at * 0.16 + 3) > 0.1 + random(4 * k + 3) * 0.85
    if not is_wooded or clearance(at) < radius { continue }
    color = evergreen.mix(leaf, random(k - 20_000)).mix(autumn, random(-k).powi(9))
    planted.push(Prop { shape: disc(at, radius, color, surface: :leaves), height: radius * 0.7 })
  }

  planted.sorted_by(tree => (tree.height * 100).to_int_clamped())
}

// How far a place is from anything that a tree shouldn't cover.
fn clearance(at: Vec2) -> F32 {
  loop_center = map.junction + vec2(0, map.loop_radius)
  distances = [
    at.y.abs() - 0.7,
    // The ground beside the lead is kept for the planner's marks.
    distance_to_box(at - vec2(25, -0.7), vec2(20, 1.8), 1),
    ((at - loop_center).length() - map.loop_radius + 0.3).abs() - 0.8,
    (at - map.crest_place - vec2(1.5, 0)).length() - 4.4,
    (at - buildings.tank).length() - 1,
    distance_to_box(at - buildings.cottages[1], vec2(4.4, 0.9), 0),
    distance_to_box(at - life.pasture, life.pasture_size / 2, 0),
    ground.distance_to_fan(at) - 0.3,
    ground.distance_to_stream(at) + 0.3,
  ]

  var least = distances.min() else 0
  for mast in buildings.masts { least = min(least, (at - mast).length() - 0.4) }
  least
}
