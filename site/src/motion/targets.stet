// The things in the yard that a person can take hold of.
import shading { Vec2, vec2 }
import ../rules/cars { Car }
import ../rules/tracks { Length, SidingId, longest_siding, siding_count }
import ./map
import ./railway { Railway }
import ./vehicles { cars_on_lead, pose_of_place }

// A knob sets a siding's length, and a lamp opens or closes it.
pub type Target = knob(SidingId) | lamp(SidingId) | car(Car)

// What the pointer is on, and where it has taken it, if that's a car.
pub data Pointing { target: Target? = none, carried_to: Vec2? = none }

pub fn Pointing.is_carrying(self, car: Car) -> Bool {
  @carried_to is not none and @target == :car(car)
}

const knob_gap: F32 = 0.85

// A siding's controls run ahead of its buffer stop, but never stand among its cars.
pub fn shown_length(railway: Railway, siding: SidingId) -> F32 {
  max(F32(railway.dispatcher.wanted[siding].length), railway.spurs[siding].length())
}

// A knob is only a + once its siding has gone, which may be long after it was set to 0.
pub fn shows_plus(railway: Railway, siding: SidingId) -> Bool {
  railway.dispatcher.wanted[siding].length == 0 and railway.spurs[siding].length() <= 0
}

pub fn knob_place(railway: Railway, siding: SidingId) -> Vec2 {
  map.siding_place(siding, shown_length(railway, siding) + knob_gap)
}

pub fn lamp_place(railway: Railway, siding: SidingId) -> Vec2 {
  knob_place(railway, siding) + vec2(1.05, 0)
}

// The length that brings a siding's knob nearest to this point.
pub fn length_toward(at: Vec2) -> Length {
  (at.x - map.mouth_x - knob_gap).round().to_int_clamped(0, longest_siding)
}

// The place in the train that's nearest to this point, of those that a hand can reach.
pub fn place_toward(railway: Railway, at: Vec2) -> Size? {
  var nearest: Size? = none, least = F32.max_value()
  for place in railway.first_in_reach()..railway.dispatcher.yard.lead.size {
    distance = (pose_of_place(railway, place).at - at).length()
    if distance < least { (nearest, least) = (place, distance) }
  }

  nearest
}

// The nearest target, if it's within reach.
pub fn target_near(railway: Railway, at: Vec2, reach: F32) -> Target? {
  var nearest: Target? = none, least = reach
  for (target, place) in all_targets(railway) {
    distance = (place - at).length()
    if distance < least { (nearest, least) = (target, distance) }
  }

  nearest
}

fn all_targets(railway: Railway) -> List<(Target, Vec2)> {
  var targets = List<(Target, Vec2)>()
  for siding in 0..siding_count {
    targets.push((:knob(siding), knob_place(railway, siding)))
    if not shows_plus(railway, siding) {
      targets.push((:lamp(siding), lamp_place(railway, siding)))
    }
  }

  // Cars that are running back may still be down in the fan.
  if railway.rewind is not none { return targets }
  for placed in cars_on_lead(railway)[railway.first_in_reach()..] {
    targets.push((:car(placed.car), placed.pose.at))
  }

  targets
}
