// Finds the stretches of a train that are already in order.
//
// Walk from the tail to the engine, and tick off each car that's next for delivery. Those cars are
// one stretch, however many others stand between them. Then go back to the tail for the next
// stretch. A pass can join as many stretches as there are sidings, so it's their number that
// decides how many passes a train needs.
import ./cars { Car, stop_count }

// The places of a stretch's cars in their train, which always rise.
pub type Stretch = List<Size>

spec fn is_in_order(stretch: [Size], train: [Car]) -> Bool {
  (every place in stretch { place < train.size }) and every k in 1..stretch.size {
    stretch[k - 1] < stretch[k] and train[stretch[k - 1]].stop <= train[stretch[k]].stop
  }
}

// As few stretches as there can be. One after another, they put the train in delivery order.
pub fn find_stretches(train: [Car]) -> List<Stretch> {
  // The cars of a stretch really are in order, both in the train and along the line.
  claim every stretch in result { is_in_order(stretch, train) }

  var found = List<Stretch>(), stretch = List<Size>()
  for stop in 1..stop_count + 1 {
    invariant is_in_order(stretch, train) and every place in stretch { train[place].stop < stop }

    // Cars for the same stop can go in any order. So those that are still ahead finish this
    // stretch, and those that were passed begin the next.
    reached = stretch.last() else 0
    stretch.append(places_for(stop, train, reached, train.size))
    passed = places_for(stop, train, 0, reached)
    if not passed.is_empty() { found.push(replace(edit stretch, passed)) }
  }

  if not stretch.is_empty() { found.push(stretch) }
  found
}

fn places_for(stop: Int, train: [Car], from: Size, to: Size) -> List<Size> {
  require to <= train.size
  claim every place in result { from <= place < to and train[place].stop == stop }
  claim every k in 1..result.size { result[k - 1] < result[k] }

  var places = List<Size>()
  for place in from..to {
    if train[place].stop == stop { places.push(place) }
  }

  places
}
