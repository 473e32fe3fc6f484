// A siding as it's seen: its buffer stop slides to each new length, and its cars roll up to that.
import shading { clamp }
import ../rules/tracks { Length, SidingId }
import ./map
import ./mover { Mover }

const rolling_speed: F32 = 8.5
const gravity: F32 = 8

// Track is laid much faster than a car rolls, so none can run off the end of a new siding.
const laying_speed: F32 = 40

// `end` is how far along the route the buffer stop is. `cars` has the middle of each car that the
// yard has in this siding, in the same order.
pub type Spur {
  pub readonly id: SidingId,
  pub readonly end: F32,
  pub readonly cars: List<Mover> = [],
}

pub fn Spur.new(id: SidingId, length: Length) -> Spur { Spur { id, end: end_for(id, length) } }

fn end_for(id: SidingId, length: Length) -> F32 {
  if length == 0 { map.first_switch } else { map.mouth(id) + F32(length) }
}

// It's negative while the track hasn't reached the siding's mouth.
pub fn Spur.length(self) -> F32 { @end - map.mouth(@id) }

pub fn Spur.lay(edit self, length: Length, seconds: F32) {
  reach = laying_speed * seconds
  @end = clamp(end_for(@id, length), @end - reach, @end + reach)

  // A buffer stop that's drawn in pushes the cars before it.
  var limit = @end
  for edit car in @cars {
    car.along = min(car.along, limit - 0.5)
    limit = car.along - 0.5
  }
}

pub fn Spur.receive(edit self, car: Mover) { @cars.push(car) }

pub fn Spur.clear(edit self) { @cars.clear() }

pub fn Spur.roll(edit self, seconds: F32) {
  var ahead = @end + 0.5
  for place, edit car in @cars {
    _ = car.drive_to(@end - F32(place) - 0.5, rolling_speed, gravity, seconds)
    car.along = min(car.along, ahead - 1)
    ahead = car.along
  }
}

// Where an engine would meet the last car.
pub fn Spur.open_end(self) -> F32 {
  if @cars.last() is some(car) { car.along - 0.5 } else { @end }
}

pub fn Spur.is_at_rest(self) -> Bool { @cars.all(car => car.speed == 0) }

// Whether every car has rolled past the switches, so that an engine can follow.
pub fn Spur.is_clear_of_switches(self) -> Bool {
  @cars.all(car => car.along > map.turnout(@id) + 2)
}
