// The trains that call at the yard.
import random { Rng }
import ./cars { Car, Stop, longest_train, stop_count, train_for }

pub const shortest_train = 12

pub table Service | label: Str {
  jumbled         | "A thorough jumble"
  interleaved     | "Four trains riffled together"
  few_stops       | "Many cars for a few stops"
  backward        | "Exactly backward"
  sorted          | "Already in order"
}

const roster: List<Service> = [
  :jumbled, :few_stops, :jumbled, :interleaved, :backward, :jumbled, :sorted,
]

const names: List<Text> = [
  "The Dawn Goods", "The Meadow Mail", "The Tinker", "The Old Rattler", "The Harbor Flyer",
  "The Magpie", "The Orchard Special", "The Slow Molly", "The Night Owl", "The Pedlar",
  "The Salt Runner",
]

pub data Train { name: Text, cars: List<Car> }

// `request` is a kind of train to send next, ahead of the roster.
pub type Timetable { rng: Rng, pub readonly count: Size = 0, pub request: Service? = none }

pub fn Timetable.new(seed: Int) -> Timetable { Timetable { rng: random.new(seed) } }

// The next train, which is made up to fit in `room` unless that's very little.
pub fn Timetable.next(edit self, room: Int) -> Train {
  service = @request.take() else roster[@count % roster.size]
  name = names[@count % names.size]
  @count += 1
  size = room.clamp(shortest_train, longest_train)
  Train { name, cars: train_for(stops_for(service, size, edit @rng)) }
}

fn stops_for(service: Service, size: Size, edit rng: Rng) -> List<Stop> {
  var stops = spread(size, if service == :few_stops { 7 } else { min(size, stop_count) })
  match service {
    :jumbled | :few_stops => rng.shuffle(edit stops)
    :interleaved => stops = riffled(stops, 4, edit rng)
    :backward => stops.reverse()
    :sorted => {}
  }

  stops
}

// A sorted train for this many destinations, which are spaced out along the whole line.
fn spread(size: Size, destinations: Int) -> List<Stop> {
  List.filled_by(size, place => {
    destination = place * destinations / size
    1 + destination * (stop_count - 1) / (destinations - 1)
  })
}

// Cuts a train into parts, and mixes them without changing the order within any one.
fn riffled(stops: [Stop], part_count: Int, edit rng: Rng) -> List<Stop> {
  var parts = List.filled_by(stops.size, place => place * part_count / stops.size)
  var next = List.filled_by(part_count, part => parts.count(other => other < part))
  rng.shuffle(edit parts)
  var mixed = List<Stop>()
  for part in parts {
    mixed.push(stops[next[part]])
    next[part] += 1
  }

  mixed
}
