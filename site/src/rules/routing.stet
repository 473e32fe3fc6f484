// Gives sidings to the cars that have yet to go over the hump, in a single pass.
import ./cars { Car, in_delivery_order, stop_count }
import ./passes { Pass }
import ./tracks { SidingId, siding_count }

// Sidings for the cars on the lead that leave the whole train in order, if there are any. `held`
// has the cars that are in each siding already, and `rooms` says how many more each may take.
//
// The sidings come back one after another, so each takes the next cars for delivery, and as many as
// it can. Of the cars for one stop, it takes those that come last. They're the likeliest to follow
// its earlier stops, and they leave the likeliest to go ahead of the next siding's later ones.
pub fn sorting_pass(lead: [Car], held: [List<Car>], rooms: [Size]) -> Pass? {
  require held.size == siding_count and rooms.size == siding_count

  in_turn =
    List<Size>.filled_by(lead.size, place => place).sorted_by(place => (lead[place].stop, -place))
  var pass = List<SidingId>.filled(lead.size, 0), sent: Size = 0, train = List<Car>()
  for siding in 0..siding_count {
    last_stop = held[siding + 1..].flat_map(cars => cars).first()?.stop else stop_count
    var taken = List<Size>()
    for place in in_turn[sent..] {
      more = (taken + [place]).sorted()
      if more.size > rooms[siding] or lead[place].stop > last_stop { break }
      if not in_delivery_order(cars_at(more, lead)) { break }
      (taken, pass[place]) = (more, siding)
    }

    sent += taken.size
    train.append(held[siding] + cars_at(taken, lead))
  }

  if sent == lead.size and in_delivery_order(train) { pass } else { none }
}

fn cars_at(places: [Size], lead: [Car]) -> List<Car> { places.map(place => lead[place]) }
