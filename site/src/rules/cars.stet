// Freight cars, and what it means for a train of them to be in order.
//
// A train is listed from its tail to its engine. The tail goes over the hump first, and is also
// dropped off first along the line, so that no car is in another's way.

pub const stop_count = 30
pub const longest_train = 36

// A destination, counted along the line. Several cars may be bound for the same one.
pub type Stop = Int where 1 <= it <= stop_count

// The id tells a car from the others in its train.
pub data Car { id: Size, stop: Stop }

// No car is ever in the way of one that has to be dropped off sooner.
pub spec fn is_deliverable(train: [Car]) -> Bool {
  every later in 0..train.size {
    every earlier in 0..later { train[earlier].stop <= train[later].stop }
  }
}

pub fn in_delivery_order(train: [Car]) -> Bool {
  claim result == is_deliverable(train)

  for at in 1..train.size {
    if train[at - 1].stop > train[at].stop { return false }
  }

  true
}

pub fn train_for(stops: [Stop]) -> List<Car> {
  List.filled_by(stops.size, id => Car { id, stop: stops[id] })
}

expect in_delivery_order([])
expect in_delivery_order(train_for([1, 4, 4, 9]))
expect not in_delivery_order(train_for([1, 4, 9, 4]))
