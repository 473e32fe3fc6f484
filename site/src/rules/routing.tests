import random
import ./cars { Stop, longest_train, train_for }
import ./helpers { unsorted_by }

// Whether a pass keeps within these lengths, and brings the train back in order.
fn is_sorting(pass: [SidingId], stops: [Stop], lengths: [Size]) -> Bool {
  back = List.filled_by(stops.size, place => (pass[place], place)).sorted()
  back.map(((_, place)) => stops[place]) == stops.sorted()
    and pass.all(siding => load(pass, siding) <= lengths[siding])
}

// The whole pass, if its first cars have gone to these sidings and `sorting_pass` finds the rest.
fn completed(gone: [SidingId], stops: [Stop], lengths: [Size]) -> Pass? {
  train = train_for(stops)
  held = List.filled_by(siding_count, siding => cars_for(siding, train[..gone.size], gone))
  rooms = List<Size>.filled_by(siding_count, siding => lengths[siding] - held[siding].size)
  gone + try sorting_pass(train[gone.size..], held, rooms)
}

test "a sorting pass is found just when there's one, for every train of five on three sidings" {
  set_time_limit(2m)
  stops = List<Stop>.filled_by(5, _ => each(1, 2, 3))
  all = List.filled_by(243, n => List<SidingId>.filled_by(5, place => n / 3.pow(place) % 3 * 3))
  for (a, d, g) in [(1, 1, 3), (1, 3, 1), (3, 1, 1), (2, 2, 1), (2, 0, 3), (2, 1, 1), (5, 5, 5)] {
    lengths: List<Size> = [a, 0, 0, d, 0, 0, g, 0]
    sorting = all.filter(pass => is_sorting(pass, stops, lengths))
    for count in 0..=3 {
      for start in all[..3.pow(count)] {
        gone = start[..count]
        if gone.any(siding => load(gone, siding) > lengths[siding]) { continue }
        found = completed(gone, stops, lengths)
        expect (found is not none) == sorting.any(pass => pass[..count] == gone)
        if found is some(pass) { expect sorting.has(pass) }
      }
    }
  }
}

test "a pass that sorts a long train is found from any point in it, with no room to spare" (
  seed: u32,
) {
  var rng = random.new(seed)
  sidings = rng.between(2, siding_count)
  pass = List<SidingId>.filled_by(longest_train, _ => rng.below(sidings))
  stops = unsorted_by(pass, edit rng)
  lengths = List<Size>.filled_by(siding_count, siding => load(pass, siding))
  for count in 0..=pass.size {
    expect completed(pass[..count], stops, lengths) is some(found)
      and is_sorting(found, stops, lengths)
  }
}

// What becomes of a pass over the first four sidings, which are empty.
fn rerouted_on(rooms: [Size], pass: [SidingId], stops: [Stop]) -> Pass? {
  held = List<List<Car>>.filled(siding_count, [])
  rerouted(pass, train_for(stops), held, rooms + List<Size>.filled(4, 0))
}

test "a pass that has room is left alone, though another would sort the train" {
  expect rerouted_on([3, 3, 0, 0], [0, 0, 1], [3, 1, 2]) == [0, 0, 1]
}

test "a pass that has lost its room sorts the train if it can, and ends if there's too little" {
  expect rerouted_on([1, 2, 1, 0], [0, 0, 1], [3, 1, 2]) == [2, 0, 1]
  expect rerouted_on([1, 1, 0, 0], [0, 0, 1], [3, 1, 2]) is none
}

test "otherwise only the cars that have lost their places move, and they keep their order" {
  expect rerouted_on([1, 1, 3, 1], [1, 2, 1, 2, 1, 1], [6, 5, 4, 3, 2, 1]) == [1, 2, 0, 2, 2, 3]
}

// What becomes of a planned pass over the first four sidings, after these choices.
fn steered_on(rooms: [Size], planned: [SidingId], choices: [SidingId], stops: [Stop]) -> Pass {
  held = List<List<Car>>.filled(siding_count, [])
  steered(planned, choices, train_for(stops), held, rooms + List<Size>.filled(4, 0))
}

test "after a person's choices, the other cars go so as to sort the train" {
  expect steered_on([2, 2, 2, 0], [1, 0, 1, 0], [2, 1], [3, 1, 4, 2]) == [2, 1, 2, 1]
}

test "if they can't, they keep their planned sidings, but for those that the choices have filled" {
  expect steered_on([4, 4, 0, 0], [1, 0, 1, 0], [0], [3, 1, 4, 2]) == [0, 0, 1, 0]
  expect steered_on([2, 2, 0, 0], [1, 0, 1, 0], [0], [3, 1, 4, 2]) == [0, 0, 1, 1]
  expect steered_on([2, 2, 0, 0], [1, 0, 1, 0], [0, 0, 1, 1], [3, 1, 4, 2]) == [0, 0, 1, 1]
}
