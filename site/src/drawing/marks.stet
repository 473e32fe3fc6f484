// What the planner has in mind: the stretches that it found, and where each car is to go.
import math { pi }
import shading { clamp, Vec2, direction, saturate, smoothstep, sqrt, vec2 }
import ../motion/map { Route }
import ../motion/railway { Railway }
import ../motion/targets { Target }
import ../motion/vehicles { PlacedCar, cars_on_lead, pose_of_place }
import ../rules/stretches { Stretch, find_stretches }
import ../rules/tracks { SidingId }
import ./font
import ./palette { color_for, cream, ink }
import ./shapes { Shape, disc, glyph, stroke }

const light_spacing: F32 = 0.3
const arc_steps = 20
const tallest_arc: F32 = 2.5

// ## Stretches

// Arcs join the cars of each stretch while the train stands on the lead. If the pointer is on a
// car, its stretch is picked out.
pub fn stretches(railway: Railway, pointed_at: Target?) -> List<Shape> {
  cars = cars_on_lead(railway)
  all = if railway.dispatcher.yard.is_gathered() {
    find_stretches(railway.dispatcher.yard.lead)
  } else {
    []
  }

  chosen = all.find_where(stretch => stretch.any(place => pointed_at == :car(cars[place].car)))
  grown = arcs_grown(railway)
  var drawn = List<Shape>()
  for number, stretch in all {
    width: F32 = if chosen is none { 0.085 } else if chosen == number { 0.15 } else { 0.03 }
    for k in 1..stretch.size {
      drawn.append(arc(cars[stretch[k - 1]], cars[stretch[k]], grown, width))
    }
  }

  if chosen is some(number) { drawn.append(all[number].map(place => halo(cars[place]))) }
  if pointed_at is some(:car(car)) { drawn.append(cars.filter(it => it.car == car).map(halo)) }
  drawn
}

// The arcs spring up when the train stops, and shrink away as it sets off for the hump.
fn arcs_grown(railway: Railway) -> F32 {
  match railway.phase {
    :standing(seconds) => smoothstep(0, 1.1, seconds)
    :pushing => smoothstep(3, -0.8, railway.tail())
    else => 0
  }
}

fn arc(from: PlacedCar, to: PlacedCar, grown: F32, width: F32) -> List<Shape> {
  (start, end) = (from.pose.at, to.pose.at)
  rise = 0.3 + sqrt((end - start).length() / 36) * tallest_arc
  var strokes = List<Shape>(), last = start
  for step in 1..=(grown * arc_steps).to_int_clamped() {
    share = F32(step) / arc_steps
    turn = direction(share * F32(pi))
    next = start.mix(end, (1 - turn.x) / 2) - vec2(0, turn.y * rise)
    strokes.push(
      stroke(last, next, width, color_for(from.car.stop).mix(color_for(to.car.stop), share))
    )
    last = next
  }

  strokes
}

fn halo(placed: PlacedCar) -> Shape {
  Shape { pose: placed.pose, size: vec2(1.06, 0.86), color: cream, corner: 0.2 }
}

// ## Routes

// Beside each car that's waiting for the hump is the letter of its siding. A person in the signal
// box sees only their own choices.
pub fn switch_list(railway: Railway) -> List<Shape> {
  if railway.dispatcher.box is some(box) { return letters_for(railway, box.choices, 1) }
  if railway.phase is not :standing(_) | :pushing { return [] }
  opacity = if railway.phase is :standing(seconds) { smoothstep(1, 1.6, seconds) } else { 1 }
  letters_for(railway, railway.dispatcher.switch_list(), opacity)
}

fn letters_for(railway: Railway, sidings: [SidingId], opacity: F32) -> List<Shape> {
  var letters = List<Shape>()
  for place, siding in sidings {
    at = pose_of_place(railway, place).offset(0, -0.82)
    letters.push(glyph(font.first_letter + siding, at, 0.26, cream).faded(opacity * 0.85))
  }

  letters
}

// Lights run ahead of each rolling car in its color, to show the way that's been set for it.
pub fn routes(railway: Railway) -> List<Shape> {
  var lights = List<Shape>()
  for spur in railway.spurs {
    for place, car in railway.dispatcher.yard.sidings[spur.id].cars {
      (along, goal) = (spur.cars[place].along, spur.end - F32(place) - 0.5)
      reach = clamp((along - map.crest) * 3, 0.1, 5)
      for k in (along / light_spacing).to_int_clamped()..(min(goal, along + reach)
          / light_spacing).to_int_clamped() {
        ahead = F32(k + 1) * light_spacing
        light = disc(Route.siding(spur.id).pose(ahead).at, 0.1, color_for(car.stop))
        lights.push(light.faded(smoothstep(reach, 0, ahead - along), blur: 0.02))
      }
    }
  }

  lights
}
