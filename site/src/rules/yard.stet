// The yard, which holds one train at a time. Other modules can only move a car through these
// methods, so the rules here hold whatever the planner, the animation or a person does.
import ./cars { Car, in_delivery_order }
import ./tracks { SidingId, Track, siding_count }

must only panic explicitly

// The first car is against the buffer stop, and the last is at the open end.
pub type Siding { pub readonly track: Track, pub readonly cars: List<Car> = [] }
  // No siding holds more than its length, and a closed one holds nothing.
  claim @cars.size <= @track.length
  claim @track.is_open or @cars.is_empty()

// `manifest` is the train as it arrived. `lead` has the cars that are coupled to the engine, from
// the one that's nearest the hump.
pub type Yard {
  pub readonly manifest: List<Car> = [],
  pub readonly lead: List<Car> = [],
  pub readonly sidings: List<Siding>,
} where sidings.size == siding_count
  // No car is ever lost, copied or swapped for another.
  claim every car: Car {
    @lead.count_of(car) + @sidings.sum(siding => siding.cars.count_of(car))
      == @manifest.count_of(car)
  }
  // Cars only come and go at a siding's open end, even by a method that's added later.
  claim every method {
    every id in 0..siding_count { has_same_far_end(@sidings[id].cars, (old @sidings)[id].cars) }
  }

spec fn has_same_far_end(a: [Car], b: [Car]) -> Bool { a.is_prefix_of(b) or b.is_prefix_of(a) }

pub fn Yard.new(tracks: [Track]) -> Yard {
  require tracks.size == siding_count
  claim result.is_empty() and every id in 0..siding_count { result.sidings[id].track == tracks[id] }

  Yard { sidings: tracks.map(track => Siding { track }) }
}

// Whether the whole train is coupled to its engine.
pub fn Yard.is_gathered(self) -> Bool { @sidings.all(siding => siding.cars.is_empty()) }

pub fn Yard.is_empty(self) -> Bool { @lead.is_empty() and @is_gathered() }

pub fn Yard.is_ready_to_depart(self) -> Bool {
  claim result == (in_delivery_order(@lead) and every siding in @sidings { siding.cars.size == 0 })

  @is_gathered() and in_delivery_order(@lead)
}

// Takes in a train, unless the last one is still here.
pub fn Yard.receive(edit self, train: [Car]) -> Bool {
  claim result == (old self).is_empty()
  claim if result { @manifest == train and @lead == train } else { identical(self, old self) }
  claim identical(@sidings, old @sidings)
  claim if result and in_delivery_order(train) { @is_ready_to_depart() }

  if not @is_empty() { return false }
  @manifest = train
  @lead = train
  true
}

// Lets the car that's nearest the hump roll into a siding. A train that could leave is never
// broken up.
pub fn Yard.hump(edit self, to: SidingId) -> Bool {
  spec before = old @sidings[to]
  spec has_room = before.track.is_open and before.cars.size < before.track.length

  claim result == (has_room and not old @lead.is_empty() and not (old self).is_ready_to_depart())
  claim result or identical(self, old self)
  claim if result { @lead == (old @lead)[1..] }
  claim if result { @sidings[to].cars == before.cars + [(old @lead)[0]] }
  claim @sidings[to].track == before.track and @manifest == old @manifest
  claim every other in 0..siding_count { other == to or @sidings[other] == (old @sidings)[other] }

  if @lead.is_empty() or @is_ready_to_depart() { return false }
  if @sidings[to].cars.size >= @sidings[to].track.room() { return false }
  @sidings[to].cars.push(@lead.remove(0))
  true
}

// Couples the car at a siding's open end to the train. This is the only way out of a siding.
pub fn Yard.draw_out(edit self, from: SidingId) -> Bool {
  spec before = old @sidings[from]

  claim result == not before.cars.is_empty()
  claim result or identical(self, old self)
  claim if result { @sidings[from].cars == before.cars[..before.cars.size - 1] }
  claim if result { @lead == [before.cars[before.cars.size - 1]] + old @lead }
  claim @sidings[from].track == before.track and @manifest == old @manifest
  claim every other in 0..siding_count { other == from or @sidings[other] == (old @sidings)[other] }

  if @sidings[from].cars.is_empty() { return false }
  car = @sidings[from].cars.pop() else return false
  @lead.insert(0, car)
  true
}

// Moves a car by hand to another place in the train. A hand can't reach into a siding.
pub fn Yard.move_car(edit self, from: Size, to: Size) {
  require from < @lead.size and to < @lead.size
  claim @lead.size == old @lead.size and @lead[to] == (old @lead)[from]
  claim @lead.without(to) == (old @lead).without(from)  // The other cars keep their order.
  claim identical(@sidings, old @sidings) and @manifest == old @manifest

  car = @lead.remove(from)
  @lead.insert(to, car)
}

// Puts the train back in the order in which it arrived, unless any of it is still in a siding.
pub fn Yard.restore_order(edit self) -> Bool {
  claim result == (old self).is_gathered()
  claim if result { @lead == @manifest } else { identical(self, old self) }
  claim identical(@sidings, old @sidings) and @manifest == old @manifest

  if not @is_gathered() { return false }
  @lead = @manifest
  true
}

// Changes a siding's track, unless that leaves no room for the cars that are on it.
pub fn Yard.lay(edit self, at: SidingId, track: Track) -> Bool {
  claim result == (old @sidings[at].cars.size <= track.room())
  claim if result { @sidings[at].track == track } else { identical(self, old self) }
  claim @sidings[at].cars == (old @sidings)[at].cars
  claim every other in 0..siding_count { other == at or @sidings[other] == (old @sidings)[other] }
  claim @lead == old @lead and @manifest == old @manifest

  if @sidings[at].cars.size > track.room() { return false }
  @sidings[at].track = track
  true
}

// Sends the train on its way, if it's whole and in order. This is the only way out of the yard.
pub fn Yard.depart(edit self) -> List<Car>? {
  claim (result is not none) == (old self).is_ready_to_depart()
  claim if result is some(train) {
    is_permutation(train, old @manifest) and in_delivery_order(train) and @is_empty()
  } else {
    identical(self, old self)
  }

  claim identical(@sidings, old @sidings)

  if not @is_ready_to_depart() { return none }
  @manifest = []
  replace(edit @lead, [])
}
