import ./cars { Stop, in_delivery_order, train_for }

fn stretches_for(stops: [Stop]) -> List<Stretch> { find_stretches(train_for(stops)) }

expect stretches_for([]).is_empty()
expect stretches_for([1, 2, 2, 30]) == [[0, 1, 2, 3]]
expect stretches_for([3, 2, 1]) == [[2], [1], [0]]

test "other cars may stand between those of a stretch" {
  expect stretches_for([4, 1, 5, 2, 6, 3]) == [[1, 3, 5], [0, 2, 4]]
}

test "the cars for one stop may be shared between two stretches" {
  expect stretches_for([2, 3, 1, 2]) == [[2, 3], [0, 1]]
}

test "the stretches take each car once, and put the train in order" (stops: List<Stop>) {
  train = train_for(stops)
  stretches = find_stretches(train)
  places = stretches.flat_map(stretch => stretch)
  expect places.sorted() == train.map(car => car.id)
  expect in_delivery_order(places.map(place => train[place]))
  expect stretches.all(stretch => not stretch.is_empty() and stretch == stretch.sorted())
}

// Tries every delivery order of the cars that are left, and counts the walks that each one takes.
fn fewest_walks(left: [Car], reached: Int) -> Int {
  next_stop = left.map(car => car.stop).min() else return 1
  walks = left.filter(car => car.stop == next_stop).map(car => {
    fewest_walks(left.filter(other => other != car), car.id) + Int(car.id < reached)
  })

  walks.min() else panic("the next stop has a car")
}

test "no way of dividing a train has fewer stretches" {
  train = train_for(List.filled_by(6, _ => each(1, 2, 3, 4)))
  expect find_stretches(train).size == fewest_walks(train, 0)
}
