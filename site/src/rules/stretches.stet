// Finds the stretches of a train that are already in order.
//
// Walk from the tail to the engine, and tick off each car that's next for delivery. Those cars are
// one stretch, however many others stand between them. Then go back to the tail for the next
// stretch. A pass can join as many stretches as there are sidings, so it's their number that
// decides how many passes a train needs.
import ./cars { Car, stop_count }

// The places of a stretch's cars in their train, which always rise.
pub type Stretch = List<Size>

// As few stretches as there can be. One after another, they put the train in delivery order.
pub fn find_stretches(train: [Car]) -> List<Stretch> {
  var found = List<Stretch>(), stretch = List<Size>()
  for stop in 1..=stop_count {
    // Cars for the same stop can go in any order. So those that are still ahead finish this
    // stretch, and those that were passed begin the next.
    reached = stretch.last() else 0
    var passed = List<Size>()
    for place, car in train {
      if car.stop != stop { continue }
      if place >= reached { stretch.push(place) } else { passed.push(place) }
    }

    if not passed.is_empty() { found.push(replace(edit stretch, passed)) }
  }

  if not stretch.is_empty() { found.push(stretch) }
  found
}
