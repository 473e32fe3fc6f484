// What the tests of several modules share.
import random { Rng }
import ./cars { Stop, longest_train, stop_count, train_for }
import ./dispatcher { Dispatcher }
import ./tracks { Length, SidingId, Track, siding_count }

// ## Trains and sidings

// The room in each siding as a visit begins. The page also has B, but that's closed.
pub const opening_yard: List<Length> = [0, 0, 11, 16, 13, 9]

// On two sidings, one pass sorts this: stops 1 to 6 go into the first, and 7 to 12 into the second.
pub const riffled_twelve: List<Stop> = [7, 1, 8, 2, 9, 3, 10, 4, 11, 5, 12, 6]

// The sidings that these letters name, as in "DCC".
pub fn sidings_named(letters: Str) -> List<SidingId> { letters.bytes.map(letter => letter - 'A') }

// Open tracks of these lengths, and then some that aren't laid.
pub fn tracks_of(lengths: [Length]) -> List<Track> {
  List.filled_by(siding_count, id => Track { length: lengths.get(id) else 0 })
}

// The stops of a train that this pass sorts. Several cars often share one.
pub fn unsorted_by(pass: [SidingId], edit rng: Rng) -> List<Stop> {
  last_stop = [2, 3, 7, stop_count][rng.below(4)]
  sorted = List<Stop>.filled_by(pass.size, _ => rng.between(1, last_stop)).sorted()
  var stops = List<Stop>.filled(pass.size, 1)
  for rank, (_, place) in List.filled_by(pass.size, at => (pass[at], at)).sorted() {
    stops[place] = sorted[rank]
  }

  stops
}

// ## A dispatcher at work

// A train that has just arrived.
pub fn dispatcher_with(lengths: [Length], stops: [Stop], has_box: Bool = false) -> Dispatcher {
  var dispatcher = Dispatcher(tracks_of(lengths))
  if has_box { dispatcher.take_box() }
  dispatcher.receive(train_for(stops))
  dispatcher
}

// Carries out one order, unless it's to hold, to wait or to depart.
pub fn work(edit dispatcher: Dispatcher) -> Bool {
  match dispatcher.order() {
    :hump => _ = dispatcher.hump()
    :collect(siding) => dispatcher.collect(siding)
    :hold | :depart | :wait => return false
  }

  true
}

// Carries out orders for as long as there's work.
pub fn run(edit dispatcher: Dispatcher) {
  while work(edit dispatcher) {}
}

// Where a train has got to. With a car to hump, a person could take the box and choose for it.
pub type Stage = anywhere | with_car_to_hump

// A long train in the opening yard, in a pass or between two. Trying out other lengths has often
// left it with a better plan than a fresh one.
pub fn long_train(stage: Stage, edit rng: Rng) -> Dispatcher {
  stops = List<Stop>.filled_by(longest_train, _ => rng.between(1, stop_count))
  var lengths = opening_yard
  lengths[2] = 8
  var dispatcher = dispatcher_with(lengths, stops)
  for length in 9..=opening_yard[2] { dispatcher.set_track(2, Track { length }) }

  // A pass is 36 cars over the hump, and then four sidings to collect.
  orders = match stage {
    :anywhere => rng.below(2) * rng.below(60)
    :with_car_to_hump => [0, 0, 40, rng.below(30)][rng.below(4)]
  }

  for _ in 0..orders { _ = work(edit dispatcher) }
  dispatcher.confirm_changes()
  dispatcher
}
