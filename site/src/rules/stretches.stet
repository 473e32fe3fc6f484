// Finds the stretches of a train that are already in order.
//
// Walk from the tail to the engine, and tick off each car that's next for delivery. Those cars are
// one stretch, however many others stand between them. Then go back to the tail for the next
// stretch. A pass can join as many stretches as there are sidings, so it's their number that
// decides how many passes a train needs.
import ./cars { Car, stop_count }

must only panic explicitly

// The places of a stretch's cars in their train, which always rise.
pub type Stretch = List<Size>

spec fn is_in_order(stretch: [Size], train: [Car]) -> Bool {
  (every place in stretch { place < train.size }) and every k in 1..stretch.size {
    stretch[k - 1] < stretch[k] and train[stretch[k - 1]].stop <= train[stretch[k]].stop
  }
}

spec fn joined(stretches: [Stretch]) -> [Size] { stretches.flat_map(stretch => stretch) }

spec fn is_delivery_order(places: [Size], train: [Car]) -> Bool {
  (every place in places { place < train.size })
    and every k in 1..places.size { train[places[k - 1]].stop <= train[places[k]].stop }
}

// Whether each car is ticked off in time, if `walks` has the number of the walk that takes it.
spec fn delivers(walks: [Size], train: [Car]) -> Bool {
  walks.size == train.size and every a in 0..train.size {
    every b in 0..train.size {
      if train[a].stop < train[b].stop { walks[a] < walks[b] or (walks[a] == walks[b] and a < b) }
    }
  }
}

pub fn find_stretches(train: [Car]) -> List<Stretch> {
  // The cars of a stretch really are in order, both in the train and along the line.
  claim every stretch in result { stretch.size > 0 and is_in_order(stretch, train) }

  // The stretches take in every car once, and one after another they're in delivery order.
  claim every place in 0..train.size { joined(result).count_of(place) == 1 }
  claim is_delivery_order(joined(result), train)

  // No way of dividing the train has fewer. Walks are numbered from 0.
  claim every walks: List<Size> {
    if train.size > 0 and delivers(walks, train) {
      any walk in walks { walk + 1 >= result.size }
    }
  }

  var found = List<Stretch>(), stretch = List<Size>()
  for stop in 1..stop_count + 1 {
    invariant is_in_order(stretch, train) and every place in stretch { train[place].stop < stop }
    invariant is_delivery_order(joined(found) + stretch, train)
    invariant every place in 0..train.size {
      (joined(found) + stretch).count_of(place) == Int(train[place].stop < stop)
    }

    invariant if stretch.is_empty() { found.is_empty() }
    invariant every walks: List<Size> {
      if delivers(walks, train) and stretch.last() is some(last) { walks[last] >= found.size }
    }

    // Cars for the same stop can go in any order. So those that are still ahead finish this
    // stretch, and those that were passed begin the next.
    reached = stretch.last() else 0
    stretch.append(places_for(stop, train, reached, train.size))
    passed = places_for(stop, train, 0, reached)
    if not passed.is_empty() { found.push(replace(edit stretch, passed)) }
  }

  if not stretch.is_empty() { found.push(stretch) }
  found
}

fn places_for(stop: Int, train: [Car], from: Size, to: Size) -> List<Size> {
  require to <= train.size
  claim every place in result { from <= place < to and train[place].stop == stop }
  claim every k in 1..result.size { result[k - 1] < result[k] }
  claim every place in 0..train.size {
    result.count_of(place) == Int(from <= place < to and train[place].stop == stop)
  }

  var places = List<Size>()
  for place in from..to {
    if train[place].stop == stop { places.push(place) }
  }

  places
}
